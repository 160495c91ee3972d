import email { Email }
import ./parser { parse }

// There are few of these, so that generated lists often overlap.
pub type Somebody = Int where 0 <= it < 12

pub fn address(text: Str) -> Email { Email.read(text) else panic("that isn't an address") }

pub fn person(number: Int) -> Email { address("p{number}@firm.example") }

pub fn people(numbers: [Int]) -> Set<Email> { Set.of(numbers.map(person)) }

pub fn recipients(text: Str) -> List<Text> {
  parse(text).addresses.map((address, name) => "{name}|{address}")
}

// Returns each piece that gave no address, as often as it came. Those that Review can list are in
// order.
pub fn leftovers(text: Str) -> List<Text> {
  pasted = parse(text)
  var found =
    pasted.unreadable.map(piece => (piece.order, Text("{piece.problem.name}: {piece.text}")))
  for _, lone in pasted.lone_names {
    found.grow_by(lone.mentions, (lone.order, "no_address: {lone.text}"))
  }

  found.sorted_by(piece => piece.0 else Int.max_value()).map(piece => piece.1)
}

// The ways that an address can be written.
pub table Spelling | before: Str           | after: Str {
  bare             | ""                    | ""
  bracketed        | "<"                   | ">"
  named            | "Zoë O’Neil <"        | ">"
  quoted           | "\"Lee; Ann, Dr.\" <" | ">"
  curly            | "“Lee, Ann” <"        | ">"
  unclosed         | "\"Lee, Ann <"        | ">"
  unopened         | "Lee, Ann\" <"        | ">"
  cut_short        | "Ann <"               | ""
  commented        | ""                    | " (Lee, Ann)"
  linked           | "Ann [mailto:"        | "]"
  grouped          | "Sales: "             | ";"
}

// What a list can end with, to trip up whatever is written after it.
pub table Piece | text: Str {
  ann           | "Ann "
  lee           | "Lee "
  address       | "bo@x.io "
  damaged       | "bo@x "
  comma         | ", "
  colon         | ": "
  line          | "\n"
  subject       | "\nSubject: Lunch"
}

pub fn text_of(pieces: [Piece]) -> Text { pieces.map(piece => piece.text).join("") }
