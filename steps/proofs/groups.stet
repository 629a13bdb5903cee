// The terms and lemmas for the claims in groups.stet.

part of groups

pub spec fn are_together(first: Int, last: Int, is_joined: [Bool]) -> Bool {
  every at, joined in is_joined {
    if first < at <= last { joined }
  }
}

pub spec fn first_of(token: Int, is_joined: [Bool]) -> Int {
  decreases token
  claim if 0 <= token < is_joined.size {
    0 <= result <= token
      and are_together(result, token, is_joined)
      and (result == 0 or not is_joined[result])
  }

  if 0 < token < is_joined.size and is_joined[token] {
    first_of(token - 1, is_joined)
  } else {
    token
  }
}

pub spec fn last_of(token: Int, is_joined: [Bool]) -> Int {
  decreases is_joined.size - token
  claim if 0 <= token < is_joined.size {
    token <= result < is_joined.size
      and are_together(token, result, is_joined)
      and (result + 1 == is_joined.size or not is_joined[result + 1])
  }

  next = token + 1
  if 0 < next < is_joined.size and is_joined[next] { last_of(next, is_joined) } else { token }
}

pub spec fn with_joined(first: Int, last: Int, is_joined: [Bool]) -> [Bool] {
  range_list(0, is_joined.size).map(at => first < at <= last or is_joined.get(at) == true)
}
