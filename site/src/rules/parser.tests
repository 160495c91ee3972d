import email { Email }
import ./helpers { Somebody, Spelling, leftovers, person, recipients }
import ./names { read_name }
import ./pasted { Naming }

expect parse(" ,;\n") == Pasted {}

test "a line from Gmail" {
  text = `"Lee, Ann" <Ann.Lee@firm.com>, Bo Ek <bo@firm.com>, cy@firm.com (Cy Ng), di@firm.com`
  expect recipients(text)
    == ["Lee, Ann|ann.lee@firm.com", "Bo Ek|bo@firm.com", "Cy Ng|cy@firm.com", "|di@firm.com"]
  expect leftovers(text) == []
}

test "a line from Outlook, whose names have commas and no quotation marks" {
  text =
    "To: Lee, Ann M. <al7@firm.com>; de la Cruz, José <jose.delacruz@firm.com>; 'Bo' <bo@firm.com>"
  expect recipients(text)
    == ["Lee, Ann M.|al7@firm.com", "de la Cruz, José|jose.delacruz@firm.com", "Bo|bo@firm.com"]
  expect leftovers(text) == []
}

test "a whole header, with a line that was wrapped" {
  text = "From: Ann <ann@firm.com>\r\nSent: Monday, 4 May 10:15\r\nTo: \"Ek, Bo\"\r\n <bo@firm.com>\r\nCc:\r\nSubject: Ask help@firm.com"
  expect recipients(text) == ["Ann|ann@firm.com", "Ek, Bo|bo@firm.com"]
  expect leftovers(text) == ["not_a_recipient: help@firm.com"]
}

test "a name that was wrapped in the middle" {
  expect recipients("Ann\nLee <ann.lee@firm.com>, Bo Ek <\nbo@firm.com>")
    == ["Ann Lee|ann.lee@firm.com", "Bo Ek|bo@firm.com"]
}

test "a word processor's line break and a page break each end an address" {
  expect recipients("ann@firm.com\u{b}bo@firm.com\u{c}") == ["|ann@firm.com", "|bo@firm.com"]
}

test "rows from a spreadsheet" {
  text =
    "Ann Lee\tann@firm.com\tSales\nBo Ek,bek@firm.com\n\"cy@firm.com\",\"di@firm.com, ed@firm.com\""
  expect recipients(text) == [
    "Ann Lee|ann@firm.com",
    "Bo Ek|bek@firm.com",
    "|cy@firm.com",
    "|di@firm.com",
    "|ed@firm.com",
  ]
  expect leftovers(text) == []
}

test "a list that was typed with dashes" {
  expect recipients("-ann@firm.com\n-bo-ek@firm.com") == ["|ann@firm.com", "|bo-ek@firm.com"]
}

test "repeats are merged whatever their case, and keep the first name" {
  text = "ann@firm.com, Ann <ANN@firm.com>, Annie <ann@FIRM.com>, bo@firm.com<mailto:bo@firm.com>"
  expect recipients(text) == ["Ann|ann@firm.com", "|bo@firm.com"]
  expect parse(text).repeats == 2
}

test "a person with no address is reported, and isn't taken for part of the next name" {
  expect leftovers("Ann Lee, Bo Lee <bo.lee@firm.com>") == ["no_address: Ann Lee"]
  expect leftovers("Ann Lee, bo.lee@firm.com") == ["no_address: Ann Lee"]
  expect leftovers("Ann; Bo <bo@firm.com>; Cy Ng") == ["no_address: Ann", "no_address: Cy Ng"]
  expect leftovers("Ann Lee, ann.ng@firm.com") == ["no_address: Ann Lee"]
  expect leftovers("Ann\nBo <bo@firm.com>") == ["no_address: Ann"]
  expect leftovers("Ann Lee: accepted") == ["no_address: Ann Lee: accepted"]
}

const full_names: List<Text> = [
  "Dan Smith", "Daniel Jones", "B. Chan", "J R", `"Jones, Daniel"`, `"Jones,Dan"`,
  "Mary-Jo O'Hara (Sales)", "Jan van der Berg",
]

const single_words: List<Text> = ["Dan", "Mary-Jo", "O'Hara", "B.", "J.R.", "Chan (Sales East)"]
const mailboxes: List<Text> = ["dan", "dsmith", "dan.smith", "bchan", "jones", "berg", "u2"]

// Whether the address came with just this name.
fn is_named(text: Str, name: Str) -> Bool {
  parse(text).namings.map(naming => naming.name) == [read_name(name)]
}

test "two names of several words are two people, whatever the mailbox" (picks: (u8, u8, u8)) {
  first = full_names[picks.0 % full_names.size]
  second = full_names[picks.1 % full_names.size]
  address = "{mailboxes[picks.2 % mailboxes.size]}@x.io"
  for gap in [", ", "\n", ",\n"] {
    for entry in ["{second} <{address}>", "{address} ({second})", "{address} {second}"] {
      expect parse("{first}{gap}{entry}") == parse("{first}; {entry}")
    }

    expect leftovers("{first}{gap}{second} <dan@x>") == leftovers("{first}; {second} <dan@x>")
  }
}

test "two single words around a comma are one person, whatever the mailbox" {
  name = "{each(single_words)}, {each(single_words)}"
  text = "{name} <{each(mailboxes)}@x.io>"
  expect is_named(text, name) and leftovers(text) == []
}

test "a single word beside several is still guessed at, as README.md says" {
  (text, expected, lost) = each(
    ("Lee, Mary Jo <mjlee@x.io>", "Mary Jo|mjlee@x.io", "Lee"),
    ("Lee, Mary Jo <mary.lee@x.io>", "Lee, Mary Jo|mary.lee@x.io", ""),
    ("van der Berg, Jan <jan@x.io>", "Jan|jan@x.io", "van der Berg"),
    ("Dan Smith, Daniel (Sales East) <dan@x.io>", "Dan Smith, Daniel Sales East|dan@x.io", ""),
    ("Bo Chan\nbo@x.io (Sales)", "Bo Chan|bo@x.io", ""),
    ("Bo Chan\nbo@x.io Cy Day <cy@x.io>", "Bo Chan|bo@x.io; Cy Day|cy@x.io", ""),
  )
  expect recipients(text).join("; ") == expected and lone(text) == lost
}

fn lone(text: Str) -> Text {
  leftovers(text).filter_map(left => left.strip_prefix("no_address: ")).join("|")
}

test "text with no address and just one comma is one name if either side is a single word" {
  (text, expected) = each(
    ("Lee, Ann; van der Berg, Jan\nEk, Bo M.", "Lee, Ann|van der Berg, Jan|Ek, Bo M."),
    ("To: Lee,Ann Cc: Ek, Bo; cy@firm.com", "Lee, Ann|Ek, Bo"),
    ("van der Berg, Jan (Sales, East)", "van der Berg, Jan (Sales, East)"),
    ("Ann Lee, Bo Chan", "Ann Lee|Bo Chan"),
    ("Ann Lee (Sales), Bo Chan (Legal)", "Ann Lee (Sales)|Bo Chan (Legal)"),
    ("Ann, Bo, Cy Day", "Ann|Bo|Cy Day"),
    ("Ann,\nBo", "Ann|Bo"),
    (`"Lee, Ann", Bo`, "Lee, Ann|Bo"),
    (`"van der Berg, Jan Willem"`, "van der Berg, Jan Willem"),
    ("Ann Lee, Bo <bo@firm.com>", "Ann Lee"),
    ("bo@firm.com, Ann", "Ann"),
  )
  expect lone(text) == expected
}

test "a note doesn't cut an address's name in two, and is shown without its brackets" {
  text = "Lee, Ann (Legal) <al7@firm.com>; bo@firm.com (Ek, Bo)"
  expect recipients(text) == ["Lee, Ann Legal|al7@firm.com", "Ek, Bo|bo@firm.com"]
  expect leftovers(text) == []
}

// Whether the text's addresses came with just these names, which are written as "Ann Lee=ann".
fn has_namings(text: Str, expected: Str) -> Bool {
  pairs = expected.split('|').list().filter_map(pair => {
    (name, mailbox) = pair.cut('=')
    Naming { name: read_name(name), address: try Email.read("{try mailbox}@x.io") }
  })

  parse(text).namings == pairs
}

test "an address keeps every name that it came with, and no other" {
  (text, expected) = each(
    ("Ann Lee <a@x.io>, a@x.io, Annie Lee <A@x.io>", "Ann Lee=a|Annie Lee=a"),
    ("Lee, Ann (Legal) <a@x.io>; b@x.io (Ek, Bo)", "Ann Lee (Legal)=a|(Ek, Bo)=b"),
    (`"Ann Lee (a@x.io)" <a@x.io>`, "Ann Lee (a@x.io)=a"),
    ("Ann Lee <a@x.io> Bo Ek", "Ann Lee=a"),
    ("Sales Team: a@x.io, b@x.io;", ""),
    ("Ann Lee; a@x.io", ""),
    ("Ann Lee <a@x>, b@x.io", ""),
  )
  expect has_namings(text, expected)
}

test "a row's name is its first cell that isn't an address, and the next if that's one word" {
  (row, expected) = each(
    ("Ann\tLee\tSales\ta@x.io", "Ann Lee=a"),
    ("\tAnn\t\tLee\ta@x.io\t", "Ann Lee=a"),
    ("Ann\ta@x.io\tSales", "Ann=a"),
    ("Bo Chan\tLegal; Tax, East\tb@x.io", "Bo Chan=b"),
    ("c@x.io\tDay, Cy\tBo Chan", "Cy Day=c"),
    ("Ann Lee\ta@x.io\tb@x.io", "Ann Lee=a|Ann Lee=b"),
    ("Ann Lee <a@x.io>\tBo Chan\tb@x.io", "Ann Lee=a"),
    ("Robert Ek\tBob Ek <b@x.io>", "Robert Ek=b|Bob Ek=b"),
  )
  expect has_namings(row, expected) and leftovers(row) == []
}

table Column | text: Str                | words: Str {
  blank      | ""                       | ""
  bare       | "p#@x.io"                | ""
  damaged    | "p#@x"                   | ""
  named      | "Own# Name <p#@x.io>"    | "Own# Name"
  commented  | "p#@x.io (Own# Name)"    | "Own# Name"
  one_word   | "Word#"                  | "Word#"
  remark     | "On leave#"              | "On leave#"
  two_parts  | "On leave#; back in May" | "On leave#; back in May"
}

data Filled { at: Int, column: Column, words: Text }

test "an address in a row is shown with the row's name or its own cell's, and nothing else" (
  columns: List<Column>,
) {
  var texts = List<Text>(), cells = List<Filled>()
  for at, column in columns {
    texts.push(column.text.replace("#", "{at}"))
    words = column.words.replace("#", "{at}")
    if column != :blank { cells.push(Filled { at, column, words }) }
  }

  var row_name = ""
  if cells.find_where(cell => not cell.words.is_empty()) is some(at) {
    if cells[at].column is :one_word | :remark { row_name.add(cells[at].words) }
    if cells[at].column == :one_word and cells.get(at + 1) is some(next) and next.words != "" {
      row_name.add(" {next.words}")
    }
  }

  var expected = List<Text>()
  for cell in cells {
    if not cell.column.text.has('@') { continue }
    name = if row_name.is_empty() { cell.words } else { row_name }
    if cell.column != :damaged { expected.push("{name}|p{cell.at}@x.io") }
    row_name = ""
  }

  expect recipients(texts.join("\t")) == expected
}

test "a row's name isn't shown if it has an address in it" {
  expect recipients("\"Ann old@x.io\"\t<new@x.io>") == ["|new@x.io"]
}

test "a surname can't be told from a note, as README.md says" {
  expect recipients("Mary Jo\tKim\tmk@x.io") == ["Mary Jo|mk@x.io"]
  expect has_namings("Mary Jo\tKim\tmk@x.io", "Mary Jo=mk") and lone("Mary Jo\tLee") == "Mary Jo"
  expect recipients("Cher\tOn leave\tc@x.io") == ["Cher On leave|c@x.io"]
}

test "a row's note can be taken for a name, as README.md says" {
  (text, expected) = each(
    ("bo@firm.com\tOn leave", "On leave|bo@firm.com"),
    ("Ann Lee,\tOn leave\tann@firm.com", "Ann Lee, On leave|ann@firm.com"),
    ("Sales; Bo Chan\tSick\nbo@firm.com", "Bo Chan Sick|bo@firm.com"),
  )
  expect recipients(text) == [expected]
}

test "a row with no address is one lone name" {
  rows = "Ann Lee\tRequired Attendee\tNone\nDay, Cy\tOptional, late\nBo\tEk\tSales\nek@x.io"
  expect lone(rows) == "Ann Lee|Day, Cy|Bo Ek" and has_namings(rows, "")
  expect leftovers("Ann Lee\tSales\tann@firm") == ["bad_address: ann@firm"]
}

test "a tab that's only a space hides no name" {
  text = each(
    "To:\tLee, Ann; Bo Chan",
    "\tLee, Ann;\tBo Chan\t",
    "•\tLee, Ann\n-\tBo Chan",
    "Cy Day\tc@x.io; Lee, Ann; Bo Chan",
  )
  expect lone(text) == "Lee, Ann|Bo Chan"
}

test "a lone name is kept once, as it was first written, with its place among the addresses" {
  found = parse("a@x.io; Lee, Ann; b@x.io; ANN LEE; Ann Lee (Sales)").lone_names.values()
  expect found.map(name => "{name.addresses_before} {name.text}")
    == ["1 Lee, Ann", "2 Ann Lee (Sales)"]
}

test "a name in front of a colon is reported" {
  expect leftovers("To: Ann <ann@firm.com>; Bo Ek Cc: Cy <cy@firm.com>") == ["no_address: Bo Ek"]
  expect leftovers("Ann Lee:\nBo Ek :)") == ["no_address: Ann Lee", "no_address: Bo Ek"]
}

test "a header isn't reported, and nor is the name of a group whose people are given" {
  expect leftovers("**To:** Sales: ann@firm.com, bo@firm.com;\nCc:") == []
  expect leftovers("Sales: ann@firm") == ["bad_address: ann@firm"]
}

test "a damaged address is reported once, and its name goes to nobody else" {
  text = "Lee, Ann <ann@firm>, bo@firm.com"
  expect recipients(text) == ["|bo@firm.com"] and leftovers(text) == ["bad_address: ann@firm"]
}

test "an address that's used as a name isn't a recipient" {
  text = `"old@firm.com" <new@firm.com>, "bo@firm.com" <bo@firm.com>`
  expect recipients(text) == ["|new@firm.com", "|bo@firm.com"]
  expect leftovers(text) == ["not_a_recipient: old@firm.com"]
}

table Gap   | text: Str {
  comma     | ","
  semicolon | "; "
  line      | "\r\n"
  tab       | "\t"
}

test "every address is found, however it's written" (entries: List<(Somebody, Spelling, Gap)>) {
  var text = ""
  for (number, spelling, gap) in entries {
    text.add("{spelling.before}{person(number)}{spelling.after}{gap.text}")
  }

  pasted = parse(text)
  expect pasted.addresses.keys() == Set.of(entries.map(entry => person(entry.0))).keys()
  expect pasted.repeats == entries.size - pasted.addresses.size
}

test "no bullet turns an address into another" {
  bullet = each("-", "--", "*", "•", ">", "1)", "–", "—", "·", "▪")
  pasted = parse("{bullet}{each("", " ", "\t")}{person(1)}")
  is_reported = pasted.addresses.is_empty() and pasted.count_leftovers() == 1
  expect pasted.addresses.keys() == [person(1)] or is_reported
}

table Mark  | text: Str {
  comma     | ", "
  semicolon | "; "
  colon     | ": "
  space     | " "
  line      | "\n"
  header    | " Cc: "
  recipient | " Cc: Cy <cy@firm.com>; "
}

test "every name that has no address is reported, whatever comes after it" (marks: List<Mark>) {
  var text = ""
  for at, mark in marks { text.add("Name{at}x{mark.text}") }
  reported = leftovers(text)
  for at in 0..marks.size {
    expect reported.count(left => left.contains("Name{at}x")) == 1
  }
}

test "no text can hide an address on the line after it" (text: Text) {
  expect parse("{text}\n{person(1)}").addresses.has(person(1))
}

test "doubtful entries are read as README.md says, without going to Review" {
  (text, expected) = each(
    ("Bo, Ann <ann@firm.com>", "Bo, Ann|ann@firm.com"),
    ("ann@firm.com Bo Ek", "Bo Ek|ann@firm.com"),
    ("1.bo@firm.com", "|1.bo@firm.com"),
    ("a|b@x.io", "a|b@x.io"),
    ("Ann (ann@old.com) <ann@new.com>", "Ann|ann@old.com; |ann@new.com"),
  )
  expect recipients(text).join("; ") == expected and leftovers(text) == []
}
