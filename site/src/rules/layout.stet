// Finds where the names begin and end among a line's tokens.
import email { Email }
import ./names { is_one_spaced_word, without_note }
import ./tokens { Token, spell }

const recipient_headers: List<Text> = ["to", "cc", "bcc", "from", "required", "optional"]
const name_wrapping = ascii_set(" '-*")

// A name as it was `written`, which is what's matched, and as it's `shown` beside an address, where
// an unquoted note has no brackets.
pub data Phrase { written: Text = "", shown: Text = "" }

pub fn phrase_of(tokens: [Token]) -> Phrase {
  if tokens.is_empty() { return Phrase {} }
  written = Text(spell(tokens).trim_chars(name_wrapping))
  if not written.has('(') { return Phrase { written, shown: written } }
  Phrase { written, shown: spell(tokens, has_brackets: false).trim_chars(name_wrapping) }
}

pub fn Phrase.is_empty(self) -> Bool { @shown.is_empty() }

pub fn Phrase.then(self, gap: Str, next: Phrase) -> Phrase {
  if @is_empty() { return next }
  if next.is_empty() { return self }
  Phrase { written: "{@written}{gap}{next.written}", shown: "{@shown}{gap}{next.shown}" }
}

// A header starts a field even in the middle of a line, as in "Bo Ek Cc: …", so it's read as a
// semicolon.
pub fn without_headers(take tokens: List<Token>) -> List<Token> {
  if not tokens.any(token => token is :colon) { return tokens }
  var kept = List<Token>()
  for token in take tokens {
    if token is :colon
        and kept.last() is some(:word(word) | :quoted(word))
        and recipient_headers.has(word.trim_chars(name_wrapping).lower_ascii()) {
      kept[kept.size - 1] = :semicolon
    } else {
      kept.push(token)
    }
  }

  kept
}

// Some words, the address or punctuation that ends them, and the rest of the line.
pub data Stretch { words: [Token], end: read Token?, rest: [Token] }

pub fn Stretch.address(self) -> Email? {
  if @end is some(:address(address)) { address } else { none }
}

pub fn Stretch.has_at_sign(self) -> Bool {
  @words.any(token => token is :word(text) | :quoted(text) | :note(text) and text.has('@'))
}

// The last stretch has the line's last words, if there are any, and no end.
pub fn stretches_of(tokens: [Token]) -> List<Stretch> {
  var stretches = List<Stretch>(), start = 0
  for at, token in tokens {
    if token is :word(_) | :quoted(_) | :note(_) | :tab { continue }
    if token is :comma and is_inside_name(tokens, at) { continue }
    stretches.push(Stretch { words: tokens[start..at], end: token, rest: tokens[at + 1..] })

    start = at + 1
  }

  stretches.push(Stretch { words: tokens[start..], end: none, rest: [] })
  stretches
}

// Whether the comma at `at` is inside a name that has no address, as in "…; Lee, Ann; …".
fn is_inside_name(tokens: [Token], at: Int) -> Bool {
  start = (tokens[..at].find_last_where(ends_field) else -1) + 1
  end = at + 1 + (tokens[at + 1..].find_where(ends_field) else tokens.size - at - 1)
  if start > 0 and tokens[start - 1] is not :semicolon { return false }
  if end < tokens.size and tokens[end] is not :semicolon { return false }
  sides = [phrase_of(tokens[start..at]), phrase_of(tokens[at + 1..end])]
  sides.all(side => not side.is_empty() and not without_note(side.written).has(','))
    and sides.any(side => is_one_spaced_word(side.written))
}

fn ends_field(token: Token) -> Bool { token is :comma | :semicolon | :address(_) | :bad_address(_) }

// Returns the name in the `rest` of a line after an address, as in "ann@firm.com (Ann Lee)". Words
// that lead up to another address or a colon aren't one.
pub fn name_after(rest: [Token]) -> Phrase {
  end = rest.find_where(token => ends_field(token) or token is :colon) else return phrase_of(rest)
  if rest[end] is :comma | :semicolon { phrase_of(rest[..end]) } else { Phrase {} }
}

// Returns the cells that aren't blank, if the line has two or more. A tab that indents a line, or
// follows a label or a separator as in "To:⇥Ann Lee", is only a space.
pub fn cells_of(tokens: [Token]) -> List<[Token]>? {
  var cells = List<[Token]>(), start = 0
  for at, token in tokens {
    if token is :tab and tokens[..at].last() is not some(:colon | :comma | :semicolon) {
      cells.push(tokens[start..at])
      start = at + 1
    }
  }

  if cells.is_empty() { return none }
  cells.push(tokens[start..])
  cells.retain(cell => has_address(cell) or has_name(cell))
  if cells.size < 2 { none } else { cells }
}

// A semicolon ends a name, so "Ann Lee; Bo Chan⇥" starts a list and not a row.
pub fn is_list(cells: [[Token]]) -> Bool {
  cells.first_where(has_name) is some(cell) and cell.has(:semicolon)
}

// A row's name is in its first cell that isn't an address, and in the next if that's one word. If
// that cell is like "Ann Lee <…>", the name is just that address's own.
pub fn name_of_row(cells: [[Token]]) -> Phrase? {
  at = try cells.find_where(has_name)
  if has_address(cells[at]) { return none }
  name = phrase_of(cells[at])
  if is_one_spaced_word(name.written) and cells.get(at + 1) is some(next) {
    return name.then(" ", phrase_of(next))
  }

  name
}

pub fn has_address(tokens: [Token]) -> Bool { first_address(tokens) is not none }

// A damaged address counts.
pub fn first_address(tokens: [Token]) -> read Token? {
  tokens.first_where(token => token is :address(_) | :bad_address(_))
}

pub fn has_name(cell: [Token]) -> Bool {
  cell.any(
    token => token is :word(text) | :quoted(text) | :note(text)
      and not text.trim_chars(name_wrapping).is_empty()
  )
}
