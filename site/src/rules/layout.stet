// Finds where the names begin and end among a line's tokens.
import ./names { is_single_word, without_note }
import ./tokens { Token, spell }

const recipient_headers: List<Text> = ["to", "cc", "bcc", "from", "required", "optional"]
const name_wrapping = ascii_set(" '-*")

// A name as it was `written`, which is what's matched, and as it's `shown` beside an address, where
// an unquoted note has no brackets.
pub data Phrase { written: Text = "", shown: Text = "" }

pub fn phrase_of(tokens: [Token]) -> Phrase {
  Phrase {
    written: spell(tokens).trim_chars(name_wrapping),
    shown: spell(tokens, has_brackets: false).trim_chars(name_wrapping),
  }
}

pub fn Phrase.is_empty(self) -> Bool { @shown.is_empty() }

pub fn Phrase.then(self, gap: Str, next: Phrase) -> Phrase {
  if @is_empty() { return next }
  if next.is_empty() { return self }
  Phrase { written: "{@written}{gap}{next.written}", shown: "{@shown}{gap}{next.shown}" }
}

// A header starts a field even in the middle of a line, as in "Bo Ek Cc: …", so it's read as a
// semicolon.
pub fn without_headers(take tokens: List<Token>) -> List<Token> {
  var kept = List<Token>()
  for token in take tokens {
    if token is :colon
        and kept.last() is some(:word(word) | :quoted(word))
        and recipient_headers.has(word.trim_chars(name_wrapping).lower_ascii()) {
      kept[kept.size - 1] = :semicolon
    } else {
      kept.push(token)
    }
  }

  kept
}

// Whether the comma at `at` is inside a name that has no address, as in "…; Lee, Ann; …".
pub fn is_inside_name(tokens: [Token], at: Int) -> Bool {
  start = (tokens[..at].find_last_where(ends_field) else -1) + 1
  end = at + 1 + (tokens[at + 1..].find_where(ends_field) else tokens.size - at - 1)
  if start > 0 and tokens[start - 1] is not :semicolon { return false }
  if end < tokens.size and tokens[end] is not :semicolon { return false }
  sides = [phrase_of(tokens[start..at]), phrase_of(tokens[at + 1..end])]
  sides.all(side => not side.is_empty() and not without_note(side.written).has(','))
    and sides.any(side => is_single_word(side.written))
}

fn ends_field(token: Token) -> Bool { token is :comma | :semicolon | :address(_) | :bad_address(_) }
