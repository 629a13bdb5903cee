// Keeps track of which tokens have been joined to share a line.

part proofs/groups

// A group is a run of tokens, in which each but the first is joined to the one before. Each token
// also points some way back and some way ahead within its group. As in union-find, a search
// lengthens the pointers that it follows, so a long group's ends are quick to find.
pub type Groups { pub readonly is_joined: List<Bool>, back: List<Size>, ahead: List<Size> }
  claim @back.size == @is_joined.size and @ahead.size == @is_joined.size
  claim every at, to in @back {
    to <= at and (to < at) == @is_joined[at] and are_together(to, at, @is_joined)
  }
  claim every at, to in @ahead {
    at <= to < @ahead.size
      and (at < to) == (at + 1 < @ahead.size and @is_joined[at + 1])
      and are_together(at, to, @is_joined)
  }

// Each token starts in a group of its own.
pub fn Groups.new(token_count: Size) -> Groups {
  claim result.is_joined == List.filled(token_count, false)

  own: List<Size> = List.filled_by(token_count, at => at)
  Groups { is_joined: List.filled(token_count, false), back: own, ahead: own }
}

// Returns the first token of a token's group.
pub fn Groups.first_with(edit self, token: Size) -> Size {
  require token < @is_joined.size
  claim @is_joined == old @is_joined and result == first_of(token, @is_joined)

  var at = token
  while @back[at] < at {
    decreases at

    @back[at] = @back[@back[at]]
    at = @back[at]
  }

  at
}

// Returns the last token of a token's group.
pub fn Groups.last_with(edit self, token: Size) -> Size {
  require token < @is_joined.size
  claim @is_joined == old @is_joined and result == last_of(token, @is_joined)

  var at = token
  while at < @ahead[at] {
    decreases @ahead.size - at

    @ahead[at] = @ahead[@ahead[at]]
    at = @ahead[at]
  }

  at
}

// Joins the tokens from first to last. It steps over those that are joined already.
pub fn Groups.join(edit self, first: Size, last: Size) {
  require first <= last < @is_joined.size
  claim @is_joined == with_joined(first, last, old @is_joined)

  var at = @last_with(first)
  while at < last {
    decreases last - at

    @is_joined[at + 1] = true
    @back[at + 1] = at
    @ahead[at] = at + 1
    at = @last_with(at + 1)
  }
}
