// Lists what the user should look at before sending.
import email { Email }
import ./answers { stands_on }
import ./lists { ReadList }
import ./mailing { KeptOut, ListId, SavedAnswer }
import ./matching { Lookup }
import ./names { Name, read_name }
import ./pasted { LoneName, Problem }
import ./plan { Plan }

// A piece of a list that gave no address, and matches none.
pub data Unread { list: ListId, list_name: Text, text: Text, problem: Problem, order: Int }

// Returns those that the user hasn't dealt with, in the order they came.
pub fn find_unread(plan: Plan, answers: [SavedAnswer], kept_out: Set<KeptOut>) -> List<Unread> {
  plan.lists.all().flat_map(
    list => (unreadable_on(list, answers) + unmatched_on(list, kept_out)).sorted_by(
      piece => piece.order
    )
  )
}

fn unreadable_on(list: ReadList, answers: [SavedAnswer]) -> List<Unread> {
  var answered = Set<Text>()
  for answer in answers {
    if stands_on(answer, list.id, list.pasted) { answered.add(answer.text) }
  }

  list.pasted.unreadable.filter(piece => not answered.has(piece.text)).filter_map(piece => Unread {
    list: list.id,
    list_name: list.name,
    text: piece.text,
    problem: piece.problem,
    order: try piece.order,
  })
}

fn unmatched_on(list: ReadList, kept_out: Set<KeptOut>) -> List<Unread> {
  // A name that fits nobody now isn't missing an address if New mailing wrote one in for it.
  var written_in = Set<Name>()
  for kept in kept_out {
    if list.id == :never_send and list.pasted.addresses.has(kept.address) {
      written_in.add(read_name(kept.name))
    }
  }

  list.lookups.filter_map(lookup => {
    is_missing = lookup.fits.is_empty() and not written_in.has(lookup.name)
    if lookup.status != :open or not is_missing { return none }
    Unread {
      list: list.id,
      list_name: list.name,
      text: lookup.lone.text,
      problem: :no_address,
      order: try lookup.lone.order,
    }
  })
}

// A name that fits several addresses.
pub data Ambiguous { list: ListId, list_name: Text, text: Text, choices: List<Email> }

// Returns those that the user hasn't dealt with.
pub fn find_ambiguous(plan: Plan) -> List<Ambiguous> {
  plan.lists.all().flat_map(list => list.lookups.filter_map(lookup => {
    if lookup.status != :open or lookup.fits.size < 2 or lookup.lone.order is none { return none }
    Ambiguous { list: list.id, list_name: list.name, text: lookup.lone.text, choices: lookup.fits }
  }))
}

// A name on a list, and the address that it stands for.
pub data Match { list: ListId, list_name: Text, name: Name, lone: LoneName, address: Email }

// Returns the names that fit just one address.
pub fn find_matches(plan: Plan) -> List<Match> {
  pair_names(plan, lookup => if lookup.fits.size == 1 { lookup.fits.first() } else { none })
}

// Returns the names that an address was chosen or given for.
pub fn find_given(plan: Plan) -> List<Match> {
  pair_names(plan, lookup => if lookup.status is :settled(given) { given } else { none })
}

fn pair_names(plan: Plan, address_of: fn(Lookup) -> Email?) -> List<Match> {
  plan.lists.all().flat_map(list => list.lookups.filter_map(lookup => Match {
    list: list.id,
    list_name: list.name,
    name: lookup.name,
    lone: lookup.lone,
    address: try address_of(lookup),
  }))
}
