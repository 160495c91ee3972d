// Reads lines that list people one after another, as a To line does. A field is what lies between
// two commas, semicolons or line breaks.
import email { Email }
import ./layout { Phrase, phrase_of, stretches_of }
import ./pasted { Pasted }
import ./same_person { is_same_person }
import ./tokens { Token }

pub type ListReader {
  // What came before a colon in this field. It names a group if an address follows, and otherwise
  // may name a person.
  label: Phrase = Phrase {},
  // This field's latest address.
  latest: Email? = none,
  is_latest_named: Bool = false,
  // The last field, if it had no address. It may be the first half of "Lee, Ann <…>".
  waiting: Phrase = Phrase {},
  follows_comma: Bool = false,
}

pub fn ListReader.new() -> ListReader { ListReader {} }

// Adds what the line has to `pasted`, and returns the names that its addresses could be shown with.
pub fn ListReader.read_line(
  edit self,
  tokens: [Token],
  edit pasted: Pasted,
) -> List<(Email, Text)> {
  var names = List<(Email, Text)>()
  for stretch in stretches_of(tokens) {
    var words = phrase_of(stretch.words)

    // Words with an @ can be matched as an address's name, but otherwise count as none.
    if stretch.has_at_sign() {
      pasted.add_skipped(words.shown, except: stretch.address())
      words.shown = ""
    }

    match stretch.end {
      some(:address(address)) => {
        name = @add_address(address, words, stretch.rest, edit pasted)
        if not name.is_empty() { names.push((address, name.shown)) }
      }
      some(:bad_address(text)) => @add_damaged(text, words, stretch.rest, edit pasted)
      some(:colon) => {
        @label = @label.then(": ", words)
        @report_waiting(edit pasted)
      }
      else => {
        if @latest is some(address) and not words.is_empty() { names.push((address, words.shown)) }
        @end_field(words, edit pasted)
        @follows_comma = stretch.end is some(:comma)
        if stretch.end is some(:semicolon) { @report_waiting(edit pasted) }
      }
    }
  }

  names
}

// No address is coming for the field that's waiting, so it's a lone name.
pub fn ListReader.report_waiting(edit self, edit pasted: Pasted) {
  if @waiting.is_empty() { return }
  name = replace(edit @waiting, Phrase {})
  pasted.add_lone_name(name.written, former: name.shown)
}

// Returns the address's name, which may begin in the field that's waiting.
fn ListReader.add_address(
  edit self,
  address: Email,
  take words: Phrase,
  rest: [Token],
  edit pasted: Pasted,
) -> Phrase {
  var name = words
  if is_same_person(@waiting, @follows_comma, name, address.local_part, rest) {
    name = @waiting.then(if @follows_comma { ", " } else { " " }, name)
    @waiting = Phrase {}
  }

  @report_waiting(edit pasted)
  pasted.add_address(address)
  pasted.add_naming(address, name.written)
  @latest = address
  @is_latest_named = not name.written.is_empty()
  name
}

fn ListReader.add_damaged(edit self, text: Str, words: Phrase, rest: [Token], edit pasted: Pasted) {
  if is_same_person(@waiting, @follows_comma, words, text.cut('@').0, rest) { @waiting = Phrase {} }
  @report_waiting(edit pasted)
  @label = Phrase {}
  pasted.add_unreadable(text, :bad_address)
}

fn ListReader.end_field(edit self, words: Phrase, edit pasted: Pasted) {
  if @latest.take() is some(address) {
    // In "Ann Lee <…> Bo Ek", the address didn't come with Bo's name.
    if not @is_latest_named { pasted.add_naming(address, words.written) }
  } else if not words.is_empty() or not @label.is_empty() {
    @report_waiting(edit pasted)
    @waiting = @label.then(": ", words)
  }

  @label = Phrase {}
}
