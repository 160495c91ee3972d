import ./helpers { Spelling, leftovers, person, recipients }

expect kept_apart("a@x.io", "b@x.io", "c@x.io") == "\nb@x.io\n"
expect kept_apart("Bo <", "b@x.io", ">") is none
expect kept_apart("", "b@x.io", "") is none
expect kept_apart("b@", "x.io", "") is none

test "a piece of an address or a name can still be pasted into it" {
  expect kept_apart("a@x.io, ann.", "lee", "") is none
  expect kept_apart("", "ann", "@x.io, b@x.io") is none
  expect kept_apart("ann@firm.co", "m.a", "u") is none
  expect kept_apart("", "anna", ".lee@x.io", replaced: "ann") is none
  expect kept_apart("ann@mail.firm.", "com", "", replaced: "con") is none
  expect kept_apart("\"", "Lee, Ann", "\" <a@x.io>") is none
  expect kept_apart("\"", "a@x.io", "\"") is none
}

test "several words go in as they are mid-line, on a blank line, or by a comma or semicolon" {
  (before, paste, after) = each(
    ("Ann ", "van der", " Berg"),
    ("Ann Lee\n ", "Bo Chan", "\t\nCy Day"),
    ("Ann Lee", "\nBo Chan", ""),
    ("", "Bo Chan\n", "Cy Day"),
    ("Ann Lee; ", "Bo Chan", ""),
    ("Ann Lee,\t", "Bo Chan", ""),
    ("Ann Lee", " ; Bo Chan", ""),
    ("", "Bo Chan, ", "Cy Day"),
    ("", "Bo Chan", "; Cy Day"),
  )
  expect kept_apart(before, paste, after) is none
}

test "one word or cell still goes in at either end of a line" {
  word = each("Lee", " Lee ", "Lee\t", "Lee;")
  expect kept_apart("Ann ", word, "") is none and kept_apart("", word, " Ann") is none
}

// Pastes one text at the start or the end of another.
fn paste_beside(left: Str, right: Str, is_left_pasted: Bool) -> Text {
  if is_left_pasted {
    "{kept_apart("", left, right) else left}{right}"
  } else {
    "{left}{kept_apart(left, right, "") else right}"
  }
}

test "pasting one recipient beside another loses neither" {
  (first, second) = (each(Spelling.all), each(Spelling.all))
  left = "{first.before}{person(1)}{first.after}"
  right = "{second.before}{person(2)}{second.after}"
  expect parse(paste_beside(left, right, each(true, false))).addresses.keys()
    == [person(1), person(2)]
}

test "pasting a name beside a recipient loses neither" {
  (spelling, name) = (each(Spelling.all), each("Bo", "Bo Ek", `"Ek, Bo"`, "Bo Ek; Cy Ng"))
  (recipient, is_name_first) = ("{spelling.before}{person(1)}{spelling.after}", each(true, false))
  (left, right) = if is_name_first { (name, recipient[..]) } else { (recipient[..], name) }
  text = paste_beside(left, right, each(true, false))
  expect parse(text).addresses.keys() == [person(1)]

  // A name that's put in front of <…> is that address's own.
  if is_name_first and spelling == :bracketed { return }
  for alone in leftovers(name) { expect leftovers(text).has(alone) }
}

// The ways that a line of two or more words or cells can give a person.
table Line     | text: Str {
  name         | "Ann# Lee"
  family_first | "Lee,Ann#"
  quoted       | "\"Lee, Ann#\""
  noted        | "Ann# Lee (Sales)"
  named        | "Ann# Lee <p#@x.io>"
  addresses    | "p#@x.io; q#@x.io"
  row          | "Ann# Lee\tLeft in May"
  short_row    | "Ann#\tLee"
  full_row     | "Ann# Lee\tp#@x.io\tSales"
  header       | "To: Ann# Lee\nSubject: RE: Party"
}

table Margin | text: Str {
  nothing    | ""
  space      | " "
  tab        | "\t"
  hard_space | "\u{a0}"
}

// Returns each address with its name, and each name that has none.
fn people_in(text: Str) -> Set<Text> { Set.of(recipients(text) + leftovers(text)) }

test "pastes at either end of any line are read just as each would be alone" (
  pastes: List<(Margin, Line, Margin, u8, Bool)>,
) {
  var text = "", expected = Set<Text>()
  for number, (indent, line, margin, pick, is_at_end) in pastes {
    clip = "{indent.text}{line.text.replace("#", "{number}")}{margin.text}"
    lines = text.split('\n').list()
    at = pick % lines.size
    caret = lines[..at].sum(above => above.size + 1) + if is_at_end { lines[at].size } else { 0 }
    (before, after) = (text[..caret], text[caret..])
    text = "{before}{kept_apart(before, clip, after) else clip}{after}"
    expected.add_all(people_in(clip))
    expect people_in(text) == expected
  }
}
