// Settles what the caller's breaks ask for at each token.

part proofs/joints

import ../arctags { Break, Gap, Spacing }
import ../rules

// How a token follows the one before it. Each of these beats those that are listed before it.
pub type Joint = free | tie | tight_tie | line | paragraph

pub fn Joint.is_forced(self) -> Bool { self is :line | :paragraph }
pub fn Joint.is_tight(self) -> Bool { self is :tight_tie }

// Returns the space before a token with this joint, until it's widened for an arc.
pub fn Joint.least_gap(self, spacing: Spacing) -> Gap {
  if self is :tight_tie { spacing.tight_gap } else { spacing.word_gap }
}

// Each token's joint, and a sorted list of the tokens whose joints are forced.
pub type Joints { pub readonly by_token: List<Joint>, forced: List<Size> }
  claim @forced.is_sorted()
  claim every at in @forced { at < @by_token.size and @by_token[at].is_forced() }
  claim every at, joint in @by_token {
    if joint.is_forced() { @forced.has(at) }
  }

// The first token follows nothing, so its joint is always free.
pub fn Joints.new(token_count: Size, breaks: [Break]) -> Joints {
  proved require rules.name_tokens(breaks, token_count)
  claim result.by_token.size == token_count and result.follow(breaks)

  var by_token = List.filled(token_count, Joint.free), forced = List<Size>()
  for entry in breaks {
    (at, joint) = (token_of(entry), joint_of(entry))
    if at == 0 or Int(joint) <= Int(by_token[at]) { continue }
    by_token[at] = joint
    if joint.is_forced() { forced.push(at) }
  }

  Joints { by_token, forced: forced.sorted() }
}

// Returns whether a forced break comes between two tokens, so that they can't share a line.
pub fn Joints.force_apart(self, left: Size, right: Size) -> Bool {
  claim result == @have_forced_between(left, right)

  next = @forced.partition_point(at => at <= left)
  next < @forced.size and @forced[next] <= right
}

// Returns a number that two tokens share unless a forced break comes between them.
pub fn Joints.passage_of(self, token: Size) -> Size { @forced.partition_point(at => at <= token) }

pub fn token_of(entry: Break) -> Int {
  match entry {
    :line(at) | :paragraph(at) | :tie(at) | :tight_tie(at) => at
  }
}

fn joint_of(entry: Break) -> Joint {
  match entry {
    :line(_) => :line
    :paragraph(_) => :paragraph
    :tie(_) => :tie
    :tight_tie(_) => :tight_tie
  }
}
