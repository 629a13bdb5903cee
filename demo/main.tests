test "the picture has each word and label once, however narrow the page" {
  width: Length = each(150, 420, 2000)
  svg = annotated(width).xml()
  expect svg.count("<text") == all_words().size + tags.size + links.size
  expect svg.count("<polygon") == links.size
  expect svg.count(">prepositional phrase<") == 1
}

test "a page that's too narrow says how wide it has to be" {
  expect annotated(100) fails :page_too_narrow(148)
}

test "the second paragraph begins a line, and no punctuation or second half of a name does" {
  words = all_words()
  firsts = laid_out(each(200..=900)).lines.map(line => words[line.first_token])
  expect firsts.has("Its")
  expect not firsts.any(word => word is "," | "." | "Lovelace" | "Engine" | "Babbage")
}

test "punctuation stands right by its word" {
  boxes = laid_out(each(200..=900)).tokens
  for at, word in all_words() {
    if word is "," | "." { expect boxes[at].left == boxes[at - 1].right + 1 }
  }
}
