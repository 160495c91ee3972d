// What was found in a list's text. parser.stet finds it.
import email { Email }
import ./names { Name, read_name }
import ./tokens { tokenize }

pub table Problem | advice: Str {
  bad_address     | "isn’t a valid address"
  no_address      | "has no address"
  not_a_recipient | "was skipped, as it’s part of a name or a subject"
}

pub data Leftover { text: Text, problem: Problem }

// An address, and a name that it came with.
pub data Naming { name: Name, address: Email }

// A name that came with no address, as it was first written. `former` is how Review listed it
// before names were matched, with a note or a row's other cells run in, since an answer may have
// been saved under that.
pub data LoneName { text: Text, addresses_before: Int, former: Name }

// `addresses` has each once, in the order it came, with the name to show or "". Each lone name
// is among the leftovers too.
pub data Pasted {
  addresses: Map<Email, Text> = Map(),
  namings: List<Naming> = [],
  lone_names: Map<Name, LoneName> = Map(),
  repeats: Int = 0,
  leftovers: List<Leftover> = [],
}

pub fn Pasted.add_address(edit self, address: Email) {
  if @addresses.has(address) { @repeats += 1 } else { @addresses[address] = "" }
}

pub fn Pasted.add_naming(edit self, address: Email, name: Str) {
  if not name.is_empty() { @namings.push(Naming { name: read_name(name), address }) }
}

// The first name that an address is given is the one that's shown. That never has an @, so copying
// one can't bring a second address along with it.
pub fn Pasted.show_name(edit self, address: Email, name: Str) {
  edit known = @addresses.get_or_insert(address, "")
  if known.is_empty() and not name.has('@') { known = name }
}

pub fn Pasted.show_names(edit self, names: [(Email, Text)]) {
  for (address, name) in names { @show_name(address, name) }
}

pub fn Pasted.add_lone_name(edit self, text: Str, former: Str) {
  @leftovers.push(Leftover { text, problem: :no_address })
  name = read_name(text)
  if @lone_names.has(name) { return }
  @lone_names[name] = LoneName {
    text,
    addresses_before: @addresses.size,
    former: if former == text { name } else { read_name(former) },
  }
}

pub fn Pasted.add_damaged(edit self, text: Str) {
  @leftovers.push(Leftover { text, problem: :bad_address })
}

// Reports the addresses in a name or a subject, which aren't recipients.
pub fn Pasted.add_skipped(edit self, text: Str, except: Email? = none) {
  if not text.has('@') { return }
  for token in tokenize(text) {
    if token is :address(address) and address != except {
      @leftovers.push(Leftover { text: "{address}", problem: :not_a_recipient })
    }
  }
}
