// Lists what the user should look at before sending.
import email { Email }
import ./mailing { KeptOut, ListId, Settled }
import ./matching { Lookup }
import ./names { Name, read_name }
import ./pasted { LoneName, Problem }
import ./plan { Plan }
import ./roster { AnyList, all_lists }

// `choices` has the addresses that a name fits, if there are several.
pub data Unread {
  list: ListId,
  list_name: Text,
  text: Text,
  problem: Problem,
  choices: List<Email> = [],
}

// Returns each piece of a list that couldn't be read or matched, unless the user has dealt with it.
pub fn find_unread(plan: Plan, settled: [Settled], kept_out: Set<KeptOut>) -> List<Unread> {
  var found = List<Unread>()
  for list in all_lists(plan) {
    var seen = Set<Text>()
    for piece in settled {
      // Pasting the list afresh loses an address that was given, and the question is open again.
      is_lost = piece.address is some(given) and not list.pasted.addresses.has(given)
      if piece.list == list.id and not is_lost { seen.add(piece.text) }
    }

    open = open_names(list, settled, kept_out)
    for leftover in list.pasted.leftovers {
      if not seen.add(leftover.text) { continue }
      found.push(Unread {
        list: list.id,
        list_name: list.name,
        text: leftover.text,
        problem: leftover.problem,
        choices: if leftover.problem == :no_address {
          open.get(leftover.text) else continue
        } else {
          []
        },
      })
    }
  }

  found
}

// Returns the names that are still to ask about, each with the addresses that it fits.
fn open_names(list: AnyList, settled: [Settled], kept_out: Set<KeptOut>) -> Map<Text, List<Email>> {
  var ignored = Set<Name>(), open = Map<Text, List<Email>>()
  for piece in settled {
    if piece.list == list.id and piece.address is none { ignored.add(read_name(piece.text)) }
  }

  // A name that fits nobody now isn't missing an address if New mailing wrote one in for it.
  var written_in = Set<Name>()
  for kept in kept_out {
    if list.id == :never_send and list.pasted.addresses.has(kept.address) {
      written_in.add(read_name(kept.name))
    }
  }

  for lookup in list.lookups {
    is_ignored = ignored.has(lookup.name) or ignored.has(lookup.lone.former)
    is_missing = lookup.fits.is_empty() and not written_in.has(lookup.name)
    if lookup.given is none and (lookup.fits.size > 1 or is_missing) and not is_ignored {
      open[lookup.lone.text] = lookup.fits
    }
  }

  open
}

// A name on a list, and the address that it stands for.
pub data Match { list: ListId, list_name: Text, name: Name, lone: LoneName, address: Email }

// Returns the names that fit just one address.
pub fn find_matches(plan: Plan) -> List<Match> {
  pair_names(plan, lookup => if lookup.fits.size == 1 { lookup.fits.first() } else { none })
}

// Returns the names that an address was chosen or given for.
pub fn find_given(plan: Plan) -> List<Match> { pair_names(plan, lookup => lookup.given) }

fn pair_names(plan: Plan, address_of: fn(Lookup) -> Email?) -> List<Match> {
  all_lists(plan).flat_map(list => list.lookups.filter_map(lookup => Match {
    list: list.id,
    list_name: list.name,
    name: lookup.name,
    lone: lookup.lone,
    address: try address_of(lookup),
  }))
}
