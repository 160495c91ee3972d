// What was found in a list's text. parser.stet finds it.
import email { Email }
import ./names { Name, read_name }
import ./tokens { tokenize }

pub table Problem | advice: Str {
  bad_address     | "isn’t a valid address"
  no_address      | "has no address"
  not_a_recipient | "was skipped, as it’s part of a name or a subject"
}

// A damaged or skipped address. Review lists these among the lone names, by their `order`. An
// answer is saved by its text, so a piece whose text has come before has no order, and isn't
// listed.
pub data Unreadable { text: Text, problem: Problem, order: Int? }

// An address, and a name that it came with.
pub data Naming { name: Name, address: Email }

// A name that came with no address, as it was first written. `former` is how Review listed it
// before names were matched, with a note or a row's other cells run in, and is only for
// answers.stet.
pub data LoneName { text: Text, addresses_before: Int, order: Int?, mentions: Int, former: Name }

// `addresses` has each once, in the order it came, with the name to show or "".
pub data Pasted {
  addresses: Map<Email, Text> = Map(),
  namings: List<Naming> = [],
  lone_names: Map<Name, LoneName> = Map(),
  unreadable: List<Unreadable> = [],
  repeats: Int = 0,
  // Only `next_order` uses this, to notice a text that has come before.
  seen: Set<Text> = Set(),
}

// Counts the pieces of the text that gave no address, with every mention of a lone name.
pub fn Pasted.count_leftovers(self) -> Int {
  @unreadable.size + @lone_names.map((_, lone) => lone.mentions).sum()
}

pub fn Pasted.add_address(edit self, address: Email) {
  if @addresses.has(address) { @repeats += 1 } else { @addresses[address] = "" }
}

pub fn Pasted.add_naming(edit self, address: Email, name: Str) {
  if not name.is_empty() { @namings.push(Naming { name: read_name(name), address }) }
}

// The first name that an address is given is the one that's shown. That never has an @, so copying
// one can't bring a second address along with it.
pub fn Pasted.show_name(edit self, address: Email, name: Str) {
  edit known = @addresses.get_or_insert(address, "")
  if known.is_empty() and not name.has('@') { known = name }
}

pub fn Pasted.show_names(edit self, names: [(Email, Text)]) {
  for (address, name) in names { @show_name(address, name) }
}

pub fn Pasted.add_lone_name(edit self, text: Str, former: Str) {
  (name, order) = (read_name(text), @next_order(text))
  if edit @lone_names.get(name) is some(known) {
    known.mentions += 1
    return
  }

  @lone_names[name] = LoneName {
    text,
    addresses_before: @addresses.size,
    order,
    mentions: 1,
    former: if former == text { name } else { read_name(former) },
  }
}

pub fn Pasted.add_unreadable(edit self, text: Str, problem: Problem) {
  order = @next_order(text)
  @unreadable.push(Unreadable { text, problem, order })
}

// Reports the addresses in a name or a subject, which aren't recipients.
pub fn Pasted.add_skipped(edit self, text: Str, except: Email? = none) {
  for token in tokenize(text) {
    if token is :address(address) and address != except {
      @add_unreadable("{address}", :not_a_recipient)
    }
  }
}

fn Pasted.next_order(edit self, text: Str) -> Int? {
  if @seen.add(text) { @seen.size } else { none }
}
