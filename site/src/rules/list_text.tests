import ./helpers { Piece, address, leftovers, person, text_of }

test "blocking one more person unblocks nobody, however the list ends" (ending: Text) {
  var text = Text("{person(1)}, {person(2)}{ending}")
  blocked = parse(text).addresses.keys()
  append_line(edit text, "{person(3)}")
  expect Set.of(parse(text).addresses.keys()) == Set.of(blocked + [person(3)])
}

test "an address that the page adds changes nothing else that was read" (pieces: List<Piece>) {
  added = address(each("ann@x.io", "lee@x.io", "alee@x.io"))
  var text = text_of(pieces)
  var expected = parse(text)
  expected.addresses[added] = ""
  append_line(edit text, "{added}")
  expect parse(text) == expected
}

test "taking an address back leaves all else as it was read" (
  before: List<Piece>,
  after: List<Piece>,
) {
  given = address(each("ann@x.io", "lee@x.io", "bo@x.io", "o@x.io"))
  (start, end) = (text_of(before), text_of(after))
  var text = copy start
  append_line(edit text, "{given}")
  text.add("\n{end}")
  remove_address(edit text, given)
  plain = "{start}\n;\n{end}"
  (left, expected) = (parse(text), parse(plain))
  expect Set.of(left.addresses.keys()) == Set.of(expected.addresses.keys())
  expect left.repeats == expected.repeats

  // The semicolon has a name reported a line sooner.
  expect leftovers(text).sorted() == leftovers(plain).sorted()
}

test "a name that's written twice isn't taken for the address that's added after it" {
  var text = "Bo Lee; Bo Lee"
  append_line(edit text, "lee@x.io")
  expect text == "Bo Lee; Bo Lee\n; lee@x.io"
}

test "an address isn't taken back from a line that's skipped" {
  var text = "bo@x.io\nSubject: Lunch, bo@x.io"
  remove_address(edit text, address("bo@x.io"))
  expect text == "Subject: Lunch, bo@x.io"
}
