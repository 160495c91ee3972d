// Decides how a paste goes into a list. Pasting "Bo" straight after "ann@firm.com" would make an
// address at "firm.combo", so some pastes get a line break on one side or both.
import ./parser { parse }
import ./tokens { plain_text, tokenize }

// Returns the paste with the line breaks that it needs, or none if it can go in as it is.
pub fn kept_apart(before: Str, text: Str, after: Str, replaced: Str = "") -> Text? {
  paste = Paste { before, text, after, replaced, has_address: not parse(text).addresses.is_empty() }
  (breaks_before, breaks_after) = (paste.needs_break(:before), paste.needs_break(:after))
  if not breaks_before and not breaks_after { return none }
  "{"\n".repeat(Int(breaks_before))}{text}{"\n".repeat(Int(breaks_after))}"
}

type Paste { before: Str, text: Str, after: Str, replaced: Str, has_address: Bool }
type Side = before | after

fn Paste.needs_break(self, side: Side) -> Bool {
  (left, right) = if side == :before { (@before, @text) } else { (@text, @after) }
  (@wants_own_line(side) and are_unparted(left, right))
    or (runs_into(left, right) and @would_spoil_address(side))
}

// Two or more words or cells at either end of a line are an entry, and not a piece of one.
fn Paste.wants_own_line(self, side: Side) -> Bool {
  other_side = if side == :before { first_line(@after) } else { last_line(@before) }
  other_side.is_blank() and has_several_words_or_cells(@text)
}

// A paste with no address may be mending one, so it's only kept from an address that's whole.
fn Paste.would_spoil_address(self, side: Side) -> Bool {
  if @has_address { return true }
  if @is_inside_word() { return false }
  if side == :before { ends_with_recipient(@before) } else { starts_with_recipient(@after) }
}

fn Paste.is_inside_word(self) -> Bool {
  runs_into(@before, "{@replaced}{@after}") or runs_into("{@before}{@replaced}", @after)
}

// Other characters can end a line too, and making the text plain turns those into \n.
fn first_line(text: Str) -> Text { plain_text(text.cut('\n').0).cut('\n').0 }

fn last_line(text: Str) -> Text { after_last_break(plain_text(after_last_break(text))) }

fn after_last_break(text: Str) -> Str { text.cut_last('\n').1 else text }

// Unlike the words of a name, these needn't have letters, and a semicolon parts them too.
fn has_several_words_or_cells(text: Str) -> Bool {
  plain_text(text).replace(",", " ").replace(";", " ").words().list().size > 1
}

const partings = ascii_set(",;")

// Whether both have text on the line where they meet, with no comma or semicolon between.
fn are_unparted(left: Str, right: Str) -> Bool {
  not partings.has(last_line(left).trim_end().bytes.last() else ';')
    and not partings.has(first_line(right).trim_start().bytes.first() else ';')
}

const gaps_before = ascii_set(" \t\r\n,;:<[(")
const gaps_after = ascii_set(" \t\r\n,;:<>[]()")
const quotation_mark = ascii_set("\"")

// A quotation mark may open a name or close one, so it's what lies beyond it that counts.
fn runs_into(left: Str, right: Str) -> Bool {
  not gaps_before.has(left.trim_chars(quotation_mark).bytes.last() else ' ')
    and not gaps_after.has(right.trim_chars(quotation_mark).bytes.first() else ' ')
}

// Words may follow the address, as in "ann@firm.com (Lee, Ann)".
fn ends_with_recipient(text: Str) -> Bool {
  tokens = tokenize(plain_text(text).lines().last() else "")
  text.ends_with(")")
    or tokens.last_where(token => token is not :word(_) | :quoted(_) | :note(_))
      is some(:address(_))
}

fn starts_with_recipient(text: Str) -> Bool {
  tokens = tokenize(plain_text(text).lines().first() else "")
  tokens.first_where(token => token is :address(_) | :bad_address(_)) is some(:address(_))
}
