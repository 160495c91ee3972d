// Reads the recipients in pasted text. Whatever might be a person, but can't be read as one, is
// reported, since a silent miss in a list to subtract would mail somebody who shouldn't be.
import email { Email }
import text_search
import ./tokens { plain_text, tokenize }

pub table Problem | advice: Str {
  bad_address     | "isn’t a valid address"
  no_address      | "has no address"
  not_a_recipient | "was skipped, as it’s part of a name or a subject"
}

pub data Leftover { text: Text, problem: Problem }

// `names` has each address once, in the order it came, with its name or "".
pub data Pasted {
  names: Map<Email, Text> = Map(),
  repeats: Int = 0,
  leftovers: List<Leftover> = [],
}

pub fn parse(text: Str) -> Pasted {
  var reader = Reader {}
  plain = plain_text(text)
  for line in plain.lines() { reader.read_line(line) }
  reader.report_waiting()
  reader.pasted
}

const other_headers: List<Text> = [
  "subject", "date", "sent", "when", "where", "location", "importance", "attachments", "message-id",
  "in-reply-to", "references",
]

const recipient_headers: List<Text> = ["to", "cc", "bcc", "from", "required", "optional"]
const name_wrapping = ascii_set(" '-*")

// A field is what lies between two commas, semicolons or line breaks.
type Reader {
  pasted: Pasted = Pasted {},
  // The words since the start of this field, or since its latest address.
  words: List<Text> = [],
  // What came before a colon in this field. It names a group if an address follows, and otherwise
  // may name a person.
  label: Text = "",
  latest: Email? = none,
  // The last field, if it had no address. It may be the first half of "Lee, Ann <…>".
  waiting: Text = "",
  follows_comma: Bool = false,
}

fn Reader.read_line(edit self, line: Str) {
  if line.cut(':') is (header, some(value))
      and other_headers.has(header.trim_chars(ascii_set("> ")).lower_ascii()) {
    return @report_skipped(value)
  }

  for token in tokenize(line) {
    match token {
      :word(text) | :quoted(text) => @words.push(text)
      :address(address) => @add(address)
      :bad_address(text) => @add_bad(text)
      :tab => {}
      :colon => @end_label()
      :comma => @end_field(at_comma: true)
      :semicolon => {
        @end_field()
        @report_waiting()
      }
    }
  }

  @end_field()
}

fn Reader.add(edit self, address: Email) {
  var name = @take_name(owner: address)
  if @is_same_person(name, address.local_part) {
    gap = if @follows_comma { ", " } else { " " }
    name = if name.is_empty() { @waiting } else { "{@waiting}{gap}{name}" }
    @waiting = ""
  }

  @report_waiting()

  if @pasted.names.has(address) { @pasted.repeats += 1 }
  @give_name(address, name)
  @latest = address
}

fn Reader.add_bad(edit self, text: Str) {
  name = @take_name()
  if @is_same_person(name, text.cut('@').0) { @waiting = "" }
  @report_waiting()
  @label = ""
  @pasted.leftovers.push(Leftover { text, problem: :bad_address })
}

// The first name that an address is given stays.
fn Reader.give_name(edit self, address: Email, name: Str) {
  edit known = @pasted.names.get_or_insert(address, "")
  if known.is_empty() { known = name }
}

fn Reader.end_label(edit self) {
  // A header starts a field even in the middle of a line, as in "Bo Ek Cc: …".
  if @words.last() is some(word)
      and recipient_headers.has(word.trim_chars(name_wrapping).lower_ascii()) {
    _ = @words.pop()
    @end_field()
  } else {
    name = @take_name()
    @label = labeled(@label, name)
  }

  @report_waiting()
}

fn labeled(label: Str, name: Str) -> Text {
  if label.is_empty() or name.is_empty() { "{label}{name}" } else { "{label}: {name}" }
}

fn Reader.end_field(edit self, at_comma: Bool = false) {
  @follows_comma = at_comma
  name = @take_name()
  if @latest.take() is some(address) {
    @give_name(address, name)
  } else if not name.is_empty() or not @label.is_empty() {
    @report_waiting()
    @waiting = labeled(@label, name)
  }

  @label = ""
}

// A name never has an @, so copying one can't bring a second address along with it.
fn Reader.take_name(edit self, owner: Email? = none) -> Text {
  name = @words.take().join(" ")
  if not name.has('@') { return name.trim_chars(name_wrapping) }
  @report_skipped(name, except: owner)
  ""
}

fn Reader.report_waiting(edit self) {
  if @waiting.is_empty() { return }
  @pasted.leftovers.push(Leftover { text: @waiting, problem: :no_address })
  @waiting = ""
}

fn Reader.report_skipped(edit self, text: Str, except: Email? = none) {
  for token in tokenize(text) {
    if token is :address(address) and address != except {
      @pasted.leftovers.push(Leftover { text: "{address}", problem: :not_a_recipient })
    }
  }
}

// Guesses whether the waiting field belongs to this one, as "Lee" does to "Ann <…>", or is a person
// whose address is missing.
fn Reader.is_same_person(self, name: Str, mailbox: Str) -> Bool {
  if @waiting.is_empty() { return false }
  (first, second) = (name_words(@waiting), name_words(name))
  if @follows_comma and first.size == 1 and second.size == 1 { return true }
  adds_to_name = first.any(word => mailbox.contains(word) and not second.has(word))
  adds_to_name and is_mailbox_of(first + second, mailbox)
}

// Leaves out initials, which nearly any mailbox would contain.
fn name_words(name: Str) -> List<Text> {
  folded = text_search.fold(name).replace(".", " ").replace("-", " ").replace("'", "")
  folded.words().list().filter(word => word.size > 1).map(word => Text(word))
}

// Whether the mailbox is made of this name and an initial at most, as ann.lee and alee7 are of
// Ann Lee.
fn is_mailbox_of(name: [Text], mailbox: Str) -> Bool {
  var rest = Text(mailbox)
  for word in name.sorted_by(word => -word.size) { rest = rest.replace(word, "") }
  initial = rest.trim_chars(ascii_set("0123456789._-'"))
  initial.size <= 1 and name.any(word => word.starts_with(initial))
}

// Pasting "Bo" straight after "ann@firm.com" would make an address at "firm.combo". If a paste
// would run into its neighbors like that, this returns it with line breaks to keep it apart.
pub fn kept_apart(before: Str, paste: Str, after: Str, replaced: Str = "") -> Text? {
  // Text with no address may be a piece of one, so it's only kept from one that's already whole.
  has_address = not parse(paste).names.is_empty()
  is_in_word = runs_into(before, "{replaced}{after}") or runs_into("{before}{replaced}", after)
  if is_in_word and not has_address { return none }
  breaks_before = runs_into(before, paste) and (has_address or ends_with_recipient(before))
  breaks_after = runs_into(paste, after) and (has_address or starts_with_recipient(after))
  if not breaks_before and not breaks_after { return none }
  "{"\n".repeat(Int(breaks_before))}{paste}{"\n".repeat(Int(breaks_after))}"
}

const gaps_before = ascii_set(" \t\r\n,;:<[(")
const gaps_after = ascii_set(" \t\r\n,;:<>[]()")
const quotation_mark = ascii_set("\"")

// A quotation mark may open a name or close one, so it's what lies beyond it that counts.
fn runs_into(left: Str, right: Str) -> Bool {
  not gaps_before.has(left.trim_chars(quotation_mark).bytes.last() else ' ')
    and not gaps_after.has(right.trim_chars(quotation_mark).bytes.first() else ' ')
}

// Words may follow the address, as in "ann@firm.com (Lee, Ann)".
fn ends_with_recipient(text: Str) -> Bool {
  tokens = tokenize(plain_text(text).lines().last() else "")
  text.ends_with(")")
    or tokens.last_where(token => token is not :word(_) | :quoted(_)) is some(:address(_))
}

fn starts_with_recipient(text: Str) -> Bool {
  tokens = tokenize(plain_text(text).lines().first() else "")
  tokens.first_where(token => token is :address(_) | :bad_address(_)) is some(:address(_))
}
