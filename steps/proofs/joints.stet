// The terms and lemmas for the claims in joints.stet.

part of joints

pub spec fn Joints.have_forced_between(self, left: Int, right: Int) -> Bool {
  any at, joint in @by_token { left < at <= right and joint.is_forced() }
}

pub spec fn Joints.follow(self, breaks: [Break]) -> Bool {
  every at in 1..@by_token.size {
    @by_token[at].is_forced() == rules.is_forced(at, breaks)
      and (@by_token[at] is :paragraph) == rules.begins_paragraph(at, breaks)
      and (@by_token[at] is :tight_tie) == rules.is_tightly_tied(at, breaks)
      and (@by_token[at] is :tie) == rules.is_plainly_tied(at, breaks)
  }
}
