// Looks up the names that came with no address.
import email { Email }
import ./corrections { Corrections }
import ./mailing { ListId, Settled }
import ./names { Name, read_name }
import ./pasted { LoneName, Naming, Pasted }

// What was found for a lone name. An address that the user has `given` is written in the list, and
// takes the place of any that `fits`.
pub data Lookup { name: Name, lone: LoneName, given: Email?, fits: List<Email> }

// Nobody is picked from several. But on the never-send list it's safe to take them all.
pub fn Lookup.stands_for(self, list: ListId) -> [Email] {
  if @fits.size == 1 or list == :never_send { @fits } else { [] }
}

// Every address that came with a name, once it's been corrected.
pub type AddressBook { by_letters: Map<Text, List<Naming>>, corrections: Corrections }

pub fn AddressBook.new(namings: [Naming], corrections: Corrections) -> AddressBook {
  AddressBook { by_letters: namings.group_by(naming => naming.name.letters), corrections }
}

fn AddressBook.find(self, name: Name) -> List<Email> {
  alike = @by_letters.get(name.letters) else return []
  var found = Set<Email>()
  for naming in alike {
    if name.fits(naming.name) { found.add(@corrections.apply(naming.address)) }
  }

  found.into_list()
}

pub fn look_up(
  list: ListId,
  pasted: Pasted,
  book: AddressBook,
  settled: [Settled],
) -> List<Lookup> {
  answers = given_addresses(list, pasted, settled)
  pasted.lone_names.map((name, lone) => {
    given = if answers.has(name) { answers.get(name) } else { answers.get(lone.former) }
    Lookup { name, lone, given, fits: if given is none { book.find(name) } else { [] } }
  })
}

// Pasting the list afresh loses an address that was given, and the name is looked up again.
fn given_addresses(list: ListId, pasted: Pasted, settled: [Settled]) -> Map<Name, Email> {
  var answers = Map<Name, Email>()
  for piece in settled {
    if piece.list == list and piece.address is some(given) and pasted.names.has(given) {
      answers[read_name(piece.text)] = given
    }
  }

  answers
}
