// Reads the recipients in pasted text. Whatever might be a person, but can't be read as one, is
// reported, since a silent miss in a list to subtract would mail somebody who shouldn't be.
import ./layout {
  cells_of, first_address, has_address, has_name, is_list, name_of_row, phrase_of, stretches_of,
  without_headers,
}
import ./list_reader { ListReader }
import ./pasted { Pasted }
import ./tokens { Token, plain_text, tokenize }

pub fn parse(text: Str) -> Pasted {
  var pasted = Pasted {}, list = ListReader()
  plain = plain_text(text)
  for line in plain.lines() {
    if skipped_header(line) is some(value) {
      pasted.add_skipped(value)
      continue
    }

    tokens = without_headers(tokenize(line))
    match cells_of(tokens) {
      none => pasted.show_names(list.read_line(tokens, edit pasted))
      some(cells) if is_list(cells) => {
        // A name may run on across cells, which can be private, so only a cell's own is shown.
        _ = list.read_line(tokens, edit pasted)
        for cell in cells { _ = read_named_cell(cell, edit pasted) }
      }
      some(cells) => {
        list.report_waiting(edit pasted)
        read_row(tokens, cells, edit pasted)
      }
    }
  }

  list.report_waiting(edit pasted)
  pasted
}

const other_headers: List<Text> = [
  "subject", "date", "sent", "when", "where", "location", "importance", "attachments", "message-id",
  "in-reply-to", "references",
]

// Returns what follows a header such as "Subject:", which has no recipients.
fn skipped_header(line: Str) -> Str? {
  (header, some(value)) = line.cut(':') else return none
  if other_headers.has(header.trim_chars(ascii_set("> ")).lower_ascii()) { value } else { none }
}

// In a spreadsheet's row, it's the cells and not the commas that say where the names are.
fn read_row(tokens: [Token], cells: [[Token]], edit pasted: Pasted) {
  for stretch in stretches_of(tokens) {
    if stretch.has_at_sign() {
      pasted.add_skipped(phrase_of(stretch.words).shown, except: stretch.address())
    }

    match stretch.end {
      some(:address(address)) => pasted.add_address(address)
      some(:bad_address(text)) => pasted.add_unreadable(text, :bad_address)
      else => {}
    }
  }

  if name_of_row(cells) is some(name) {
    for token in tokens {
      if token is :address(address) { pasted.add_naming(address, name.written) }
    }

    match first_address(tokens) {
      none => pasted.add_lone_name(name.written, former: phrase_of(tokens).shown)
      some(:address(address)) => pasted.show_name(address, name.shown)
      else => {}
    }
  }

  for cell in cells {
    own = read_named_cell(cell, edit pasted) else continue
    pasted.namings.extend(own.namings)
    for _, lone in own.lone_names { pasted.add_lone_name(lone.text, former: lone.text) }
  }
}

// A cell such as "Bo Ek <…>; Cy Ng" is a small list. This shows its addresses with their names, and
// returns what it has by itself.
fn read_named_cell(cell: [Token], edit pasted: Pasted) -> Pasted? {
  if not has_address(cell) or not has_name(cell) { return none }
  var own = Pasted {}, list = ListReader()
  pasted.show_names(list.read_line(cell, edit own))
  list.report_waiting(edit own)
  own
}
