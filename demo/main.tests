test "the picture has each word and label once, however narrow the page" {
  width: Length = each(150, 420, 2000)
  svg = annotated(width).xml()
  expect svg.count("<text") == passage.words().count() + tags.size + links.size
  expect svg.count("<polygon") == links.size
  expect svg.count(">prepositional phrase<") == 1
}

test "a page that's too narrow says how wide it has to be" {
  expect annotated(100) fails :page_too_narrow(148)
}
