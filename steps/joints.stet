// Settles what the caller's breaks ask for at each token.

import ../arctags { Break }
import ../rules

// How a token follows the one before it. Each of these beats those that are listed before it.
pub type Joint = free | tie | line | paragraph

pub fn Joint.is_forced(self) -> Bool { self is :line | :paragraph }

// Returns each token's joint. The first token follows nothing, so its joint is always free.
pub fn of_tokens(token_count: Size, breaks: [Break]) -> List<Joint> {
  proved require rules.name_tokens(breaks, token_count)
  claim result.size == token_count and follow(result, breaks)

  var joints = List.filled(token_count, Joint.free)
  for entry in breaks {
    (at, joint) = (token_of(entry), joint_of(entry))
    if at > 0 and Int(joint) > Int(joints[at]) { joints[at] = joint }
  }

  joints
}

pub fn token_of(entry: Break) -> Int {
  match entry {
    :line(at) | :paragraph(at) | :tie(at) => at
  }
}

fn joint_of(entry: Break) -> Joint {
  match entry {
    :line(_) => :line
    :paragraph(_) => :paragraph
    :tie(_) => :tie
  }
}

pub spec fn follow(joints: [Joint], breaks: [Break]) -> Bool {
  every at in 1..joints.size {
    joints[at].is_forced() == rules.is_forced(at, breaks)
      and (joints[at] is :paragraph) == rules.begins_paragraph(at, breaks)
  }
}
