// Cuts a pasted line into addresses, words and punctuation.
import email { Email }

pub type Token =
  | address(Email)
  | bad_address(Text)  // It has an @, but can't be mailed.
  | word(Text)
  | quoted(Text)
  | note(Text)  // Words that were in round brackets.
  | colon
  | comma
  | semicolon
  | tab

const word_ends = ascii_set(" \t<>[]()\",;:|")
const wrapping = ascii_set(" '.*!?-")

// Replaces the typography that mail programs and word processors add with plain characters.
pub fn plain_text(text: Str) -> Text {
  var plain = ""
  for character in text.chars {
    match character {
      '\u{ad}' | '\u{200b}'..='\u{200f}' | '\u{202a}'..='\u{202e}' | '\u{2060}'..='\u{2069}'
        | '\u{feff}' => {}
      '\r' | '\u{b}' | '\u{c}' | '\u{2028}' | '\u{2029}' => plain.push('\n')
      '\u{a0}' | '\u{2000}'..='\u{200a}' | '\u{202f}' | '\u{3000}' | '•' => plain.push(' ')
      '“' | '”' | '„' => plain.push('"')
      '‘' | '’' => plain.push('\'')
      '，' | '、' => plain.push(',')
      '；' => plain.push(';')
      else => plain.push_char(character)
    }
  }

  plain
}

pub fn tokenize(line: Str) -> List<Token> {
  var tokens = List<Token>(), rest = line, note_starts = List<Int>()
  while not rest.is_empty() {
    if rest[0] == '(' { note_starts.push(tokens.size) }
    if rest[0] == ')' and note_starts.pop() is some(start) { close_note(edit tokens, start) }

    // A quotation mark straight after a word closes something, and doesn't open a name.
    can_open_quote =
      rest.size == line.size or line[line.size - rest.size - 1] is ' ' | '\t' | ',' | ';' | ':'
    token = next_token(edit rest, can_open_quote) else continue

    // Outlook writes ann@firm.com<mailto:ann@firm.com> for a single recipient.
    is_echo = token is :address(_) and tokens.last() == token
    if not is_echo { tokens.push(token) }
  }

  tokens
}

// Brackets that hold an address, or run on to another entry, are passed over.
fn close_note(edit tokens: List<Token>, start: Int) {
  inside = tokens[start..]
  if inside.is_empty()
      or inside.any(token => token is :address(_) | :bad_address(_) | :semicolon | :tab) {
    return
  }

  note = Token.note(spell(inside))
  tokens.truncate(start)
  tokens.push(note)
}

// Writes out the words and their punctuation, without any addresses.
pub fn spell(tokens: [Token], has_brackets: Bool = true) -> Text {
  var text = ""
  for token in tokens {
    if token is :word(_) | :quoted(_) | :note(_) and not text.is_empty() { text.push(' ') }
    match token {
      :word(word) | :quoted(word) => text.add(word)
      :note(note) if has_brackets => text.add("({note})")
      :note(note) => text.add(note.replace("(", "").replace(")", ""))
      :comma => text.push(',')
      :colon => text.push(':')
      :semicolon => text.push(';')
      :address(_) | :bad_address(_) | :tab => {}
    }
  }

  text
}

// Always consumes something, but returns none if that has no meaning, as a space hasn't.
fn next_token(edit rest: Str, can_open_quote: Bool) -> Token? {
  (word, _) = rest.cut_in(word_ends)
  if not word.is_empty() {
    rest = rest[word.size..]
    if word.equals_no_case_ascii("mailto") and rest.starts_with(":") {
      rest = rest[1..]
      return none
    }

    return if word.has('@') { read_address(word) } else { :word(word) }
  }

  match try rest.next_char() {
    ',' => :comma
    ';' => :semicolon
    ':' => :colon
    '\t' => :tab
    '<' => next_bracketed(edit rest)
    '"' if can_open_quote => next_quoted(edit rest)
    else => none
  }
}

// What's in angle brackets is read whole, so that <ann lee@firm.com> isn't taken for lee@firm.com.
fn next_bracketed(edit rest: Str) -> Token? {
  (inside, _) = rest.cut_in(ascii_set("<>:"))
  after = try rest[inside.size..].strip_prefix(">")
  if inside.count("@") != 1 { return none }
  token = read_address(inside)
  rest = after
  token
}

// A quotation that has an address in it is only a name if an <address> follows. Otherwise one
// missing quotation mark would hide every recipient up to the next.
fn next_quoted(edit rest: Str) -> Token? {
  end = try find_closing_quote(rest)
  (inside, after) = (rest[..end], rest[end + 1..])
  if inside.has('@') and (inside.has('<') or not after.trim_start().starts_with("<")) {
    return none
  }

  token = Token.quoted(inside.replace("\\", "").replace("\t", " "))
  rest = after
  token
}

fn find_closing_quote(text: Str) -> Int? {
  for at, byte in text.bytes {
    if byte == '"' and (at == 0 or text[at - 1] != '\\') { return at }
  }

  none
}

fn read_address(word: Str) -> Token {
  if read_exactly(word.trim_chars(wrapping)) is some(address) {
    :address(address)
  } else {
    :bad_address(word)
  }
}

// The page writes addresses into lists, as when it blocks one. So this refuses one that a list
// would read as somebody else's, as it would read al|ng@firm.com as ng@firm.com.
pub fn read_exactly(text: Str) -> Email? {
  if text.find_in(word_ends) is not none or text.trim_chars(wrapping) != text { return none }
  Email.read(text)
}
