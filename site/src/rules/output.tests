import ./helpers { person }
import ./parser { parse }

test "a name is quoted, so that its commas don't make another recipient" {
  names = parse(`"Lee, \"Nan\"" <a@x.io>, b@x.io`).addresses
  expect write(names.keys(), names, Style {}) == "a@x.io; b@x.io"
  expect write(names.keys(), names, Style { separator: :comma, has_names: true })
    == `"Lee, Nan" <a@x.io>, b@x.io`
}

test "a name that ends in a backslash doesn't leave its quotation open" {
  names = parse(`Ann\ <a@x.io>`).addresses
  expect write(names.keys(), names, Style { has_names: true }) == `"Ann" <a@x.io>`
}

test "whatever names were pasted, what's written reads back as the same addresses" (
  pasted_names: List<Text>,
  style: Style,
) {
  var text = ""
  for at, name in pasted_names { text.add("\"{name}\" <{person(at)}>\n") }
  names = parse(text).addresses
  again = parse(write(names.keys(), names, style))
  expect again.addresses.keys() == names.keys()
    and again.repeats == 0
    and again.count_leftovers() == 0

  // "Subtract the copied" relies on this, as a name in its step could change a match elsewhere.
  expect style.has_names or again.namings.is_empty()
}

const mailbox_characters = "ab.!#$%&'*+-/=?^_`\{|}~"

type Mailbox = List<u8> where 1 <= it.size <= 4

// "Never send to this address" and "Subtract the copied" work by writing addresses into a list.
test "whatever address was read, it reads back as itself" (picks: Mailbox, style: Style) {
  mailbox = picks.map(pick => mailbox_characters[pick % mailbox_characters.size]).utf8_lossy()
  names = parse("Ann <{mailbox}@x.io>").addresses
  expect parse(write(names.keys(), names, style)).addresses.keys() == names.keys()
}
