// Reads the recipients in pasted text. Whatever might be a person, but can't be read as one, is
// reported, since a silent miss in a list to subtract would mail somebody who shouldn't be.
import email { Email }
import ./layout {
  Phrase, cells_of, first_address, has_name, is_inside_name, is_list, name_after, name_of_row,
  phrase_of, without_headers,
}
import ./names { Name, is_one_spaced_word, read_name, without_note }
import ./same_person { is_same_person }
import ./tokens { Token, plain_text, tokenize }

pub table Problem | advice: Str {
  bad_address     | "isn’t a valid address"
  no_address      | "has no address"
  not_a_recipient | "was skipped, as it’s part of a name or a subject"
}

pub data Leftover { text: Text, problem: Problem }

// An address, and a name that it came with.
pub data Naming { name: Name, address: Email }

// A name that came with no address, as it was first written. `former` is how Review listed it
// before names were matched, with a note or a row's other cells run in, since an answer may have
// been saved under that.
pub data LoneName { text: Text, addresses_before: Int, former: Name }

// `addresses` has each once, in the order it came, with the name to show or "". Each lone name
// is among the leftovers too.
pub data Pasted {
  addresses: Map<Email, Text> = Map(),
  namings: List<Naming> = [],
  lone_names: Map<Name, LoneName> = Map(),
  repeats: Int = 0,
  leftovers: List<Leftover> = [],
}

pub fn parse(text: Str) -> Pasted {
  var reader = Reader {}
  plain = plain_text(text)
  for line in plain.lines() { reader.read_line(line) }
  reader.report_waiting()
  reader.pasted
}

const other_headers: List<Text> = [
  "subject", "date", "sent", "when", "where", "location", "importance", "attachments", "message-id",
  "in-reply-to", "references",
]

// A field is what lies between two commas, semicolons or line breaks.
type Reader {
  pasted: Pasted = Pasted {},
  // The words since the start of this field, or since its latest address.
  words: List<Token> = [],
  // What came before a colon in this field. It names a group if an address follows, and otherwise
  // may name a person.
  label: Phrase = Phrase {},
  latest: Email? = none,
  is_latest_named: Bool = false,
  // The last field, if it had no address. It may be the first half of "Lee, Ann <…>".
  waiting: Phrase = Phrase {},
  follows_comma: Bool = false,
  // In a spreadsheet's row, it's the cells and not the fields that give the names to match.
  is_in_row: Bool = false,
  // A field may run on across cells, which can be private, so then its words are never shown.
  has_cells: Bool = false,
}

fn Reader.read_line(edit self, line: Str) {
  if line.cut(':') is (header, some(value))
      and other_headers.has(header.trim_chars(ascii_set("> ")).lower_ascii()) {
    return @report_skipped(value)
  }

  tokens = without_headers(tokenize(line))
  cells = cells_of(tokens) else return @read_fields(tokens)
  is_row = not is_list(cells)
  @has_cells = true
  if is_row { @read_row(tokens, cells) } else { @read_fields(tokens) }
  @has_cells = false

  // A cell such as "Bo Ek <…>; Cy Ng" has names of its own.
  for cell in cells {
    if not layout.has_address(cell) or not has_name(cell) { continue }
    var inner = Reader {}
    inner.read_fields(cell)
    inner.report_waiting()
    for address, name in inner.pasted.addresses { @show_name(address, name) }

    // A list's names have been matched already.
    if not is_row { continue }
    @pasted.namings.extend(inner.pasted.namings)
    for _, lone in inner.pasted.lone_names { @report_lone(lone.text, former: lone.text) }
  }
}

fn Reader.read_row(edit self, tokens: [Token], cells: [[Token]]) {
  @report_waiting()
  @is_in_row = true
  @read_fields(tokens)
  @report_waiting()
  @is_in_row = false

  if name_of_row(cells) is some(name) {
    for token in tokens {
      if token is :address(address) { @add_naming(address, name) }
    }

    match first_address(tokens) {
      none => @report_lone(name.written, former: phrase_of(tokens).shown)
      some(:address(address)) if not name.shown.has('@') => @show_name(address, name.shown)
      else => {}
    }
  }
}

fn Reader.read_fields(edit self, tokens: [Token]) {
  for at, token in tokens {
    match token {
      :word(_) | :quoted(_) | :note(_) => @words.push(token)
      :comma if is_inside_name(tokens, at) => @words.push(token)
      :address(address) => @add(address, rest: tokens[at + 1..])
      :bad_address(text) => @add_bad(text, rest: tokens[at + 1..])
      :tab => {}
      :colon => @end_label()
      :comma => @end_field(at_comma: true)
      :semicolon => {
        @end_field()
        @report_waiting()
      }
    }
  }

  @end_field()
}

fn Reader.add(edit self, address: Email, rest: [Token]) {
  var name = @take_name(owner: address)
  if is_same_person(@waiting, @follows_comma, name, address.local_part, rest) {
    name = @waiting.then(if @follows_comma { ", " } else { " " }, name)
    @waiting = Phrase {}
  }

  @report_waiting()

  if @pasted.addresses.has(address) { @pasted.repeats += 1 }
  @give_name(address, name)
  @add_naming(address, name)
  @latest = address
  @is_latest_named = not name.written.is_empty()
}

fn Reader.add_bad(edit self, text: Str, rest: [Token]) {
  name = @take_name()
  if is_same_person(@waiting, @follows_comma, name, text.cut('@').0, rest) { @waiting = Phrase {} }
  @report_waiting()
  @label = Phrase {}
  @pasted.leftovers.push(Leftover { text, problem: :bad_address })
}

fn Reader.add_naming(edit self, address: Email, name: Phrase) {
  if @is_in_row or name.written.is_empty() { return }
  @pasted.namings.push(Naming { name: read_name(name.written), address })
}

fn Reader.give_name(edit self, address: Email, name: Phrase) {
  @show_name(address, if @has_cells { "" } else { name.shown[..] })
}

// The first name that an address is given is the one that's shown.
fn Reader.show_name(edit self, address: Email, name: Str) {
  edit known = @pasted.addresses.get_or_insert(address, "")
  if known.is_empty() { known = name }
}

fn Reader.end_label(edit self) {
  name = @take_name()
  @label = @label.then(": ", name)
  @report_waiting()
}

fn Reader.end_field(edit self, at_comma: Bool = false) {
  @follows_comma = at_comma
  name = @take_name()
  if @latest.take() is some(address) {
    @give_name(address, name)

    // In "Ann Lee <…> Bo Ek", the address didn't come with Bo's name.
    if not @is_latest_named { @add_naming(address, name) }
  } else if not name.is_empty() or not @label.is_empty() {
    @report_waiting()
    @waiting = @label.then(": ", name)
  }

  @label = Phrase {}
}

// A name that's shown never has an @, so copying one can't bring a second address along with it.
fn Reader.take_name(edit self, owner: Email? = none) -> Phrase {
  name = phrase_of(@words.take())
  if not name.shown.has('@') { return name }
  @report_skipped(name.shown, except: owner)
  Phrase { ..name, shown: "" }
}

fn Reader.report_waiting(edit self) {
  if @waiting.is_empty() { return }
  name = replace(edit @waiting, Phrase {})
  if not @is_in_row { @report_lone(name.written, former: name.shown) }
}

fn Reader.report_lone(edit self, text: Str, former: Str) {
  @pasted.leftovers.push(Leftover { text, problem: :no_address })
  name = read_name(text)
  if @pasted.lone_names.has(name) { return }
  @pasted.lone_names[name] = LoneName {
    text,
    addresses_before: @pasted.addresses.size,
    former: if former == text { name } else { read_name(former) },
  }
}

fn Reader.report_skipped(edit self, text: Str, except: Email? = none) {
  for token in tokenize(text) {
    if token is :address(address) and address != except {
      @pasted.leftovers.push(Leftover { text: "{address}", problem: :not_a_recipient })
    }
  }
}
