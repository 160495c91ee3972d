// Writes addresses into a list's text and takes them out, leaving the rest to be read as it was.
import email { Email }
import ./parser { parse }

pub fn append_line(edit text: Text, line: Str) {
  claim (old text).is_blank() or text.starts_with((old text).trim_end())
  claim text.ends_with(line)

  joined = if text.is_blank() { line } else { "{text.trim_end()}\n{line}" }

  // If the list ends with "Bo Lee", a semicolon stops lee@firm.com from being taken for Bo's.
  text = if hides_a_name(text, joined) { "{text.trim_end()}\n; {line}" } else { joined }
}

const separators = ascii_set("\r\n,;")
const spaces = ascii_set(" ")

// Takes out the last entry that's just this address. One that the user has rewritten is left.
pub fn remove_address(edit text: Text, address: Email) {
  var searched = text[..]
  while searched.cut_last_text("{address}") is (before, some(_)) {
    searched = before
    after = text[before.size + "{address}".size..]
    is_alone = separators.has(before.trim_end_chars(spaces).bytes.last() else ';')
      and separators.has(after.trim_start_chars(spaces).bytes.first() else ';')

    // A line such as "Subject: …" isn't read, so taking the address from there would do nothing.
    if not is_alone or count_addresses("{before}{after}") == count_addresses(text) { continue }
    joined = if after.is_blank() {
      Text(before.trim_end_chars(ascii_set(" \n;")))
    } else {
      "{before}{after.trim_prefix("\n")}"
    }

    text = if hides_a_name(text, joined) { "{before};{after}" } else { joined }
    return
  }
}

fn count_addresses(text: Str) -> Int {
  pasted = parse(text)
  pasted.addresses.size + pasted.repeats
}

fn hides_a_name(text: Str, changed: Str) -> Bool {
  parse(changed).count_leftovers() < parse(text).count_leftovers()
}
