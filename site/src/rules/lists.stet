// Reads a mailing's lists, and looks up their lone names.
import email { Email }
import ./corrections { Corrections }
import ./mailing { ListId, Mailing }
import ./matching {
  AddressBook, Lookup, are_lookups_of, is_book_of, is_matched, is_on_a_list, leave_unmatched,
  look_up,
}
import ./parser { parse }
import ./pasted { Naming, Pasted }
import ./selection { Operation }

// A step's list, a team or Never send, once it's been read. What was pasted has no typo corrected.
pub data ReadList {
  id: ListId,
  name: Text,
  pasted: Pasted,
  lookups: List<Lookup> = [],
  // The step that subtracts the copied is a record of where messages went, so only the addresses
  // that are written in it count. A message to a typo didn't reach the right address, and a name
  // could stand for someone who hasn't had one, so neither fixes nor lookups reach it.
  is_exact: Bool = false,
}

// Returns the person that an address on the list stands for. On an exact list, a typo that's been
// fixed is nobody: it doesn't match the right address, and is never in a batch itself.
pub fn ReadList.person(self, typed: Email, corrections: Corrections) -> Email? {
  if @is_exact and corrections.fixes.has(typed) { none } else { corrections.apply(typed) }
}

pub data ReadStep { operation: Operation, list: ReadList }

pub data Lists { steps: List<ReadStep>, never_send: ReadList, teams: List<ReadList> }

pub fn Lists.of(mailing: Mailing) -> Lists {
  claim are_read_from(result, mailing) and are_looked_up(result, mailing)

  var lists = read_lists(mailing)
  book = address_book(lists, mailing)
  for edit step in lists.steps { step.list.lookups = lookups_for(step.list, book, mailing) }
  lists.never_send.lookups = lookups_for(lists.never_send, book, mailing)
  for edit team in lists.teams { team.lookups = lookups_for(team, book, mailing) }
  lists
}

// Returns the steps' lists from the top, then Never send, and then the teams.
pub fn Lists.all(self) -> List<read ReadList> {
  var all = List<read ReadList>()
  for step in @steps { all.push(step.list) }
  all.push(@never_send)
  for team in @teams { all.push(team) }
  all
}

fn read_lists(mailing: Mailing) -> Lists {
  claim are_read_from(result, mailing)

  never_send = ReadList { id: :never_send, name: "Never send", pasted: parse(mailing.never_send) }
  var lists = Lists { steps: [], never_send, teams: [] }
  for at, step in mailing.steps {
    list = ReadList {
      id: :step(step.id),
      name: name_or(step.name, "Step {at + 1}"),
      pasted: parse(step.text),
      is_exact: step.is_from_copied and step.operation == :subtract,
    }

    lists.steps.push(ReadStep { operation: step.operation, list })
  }

  for at, team in mailing.teams {
    name = name_or(team.name, "Team {at + 1}")
    lists.teams.push(ReadList { id: :team(team.id), name, pasted: parse(team.text) })
  }

  lists
}

fn name_or(name: Str, default: Str) -> Text {
  if name.is_blank() { default } else { name.trim() }
}

fn address_book(lists: Lists, mailing: Mailing) -> AddressBook {
  proved require are_read_from(lists, mailing)
  claim is_book_of(result, mailing)

  on_steps = lists.steps.flat_map(step => step.list.pasted.namings)
  on_teams = lists.teams.flat_map(team => team.pasted.namings)
  prove every naming: Naming {
    on_steps.has(naming) == any step in mailing.steps { parse(step.text).namings.has(naming) }
  }

  prove every naming: Naming {
    on_teams.has(naming) == any team in mailing.teams { parse(team.text).namings.has(naming) }
  }

  namings = on_steps + lists.never_send.pasted.namings + on_teams
  prove every naming: Naming { namings.has(naming) == is_on_a_list(mailing, naming) }
  AddressBook(namings, mailing.corrections)
}

fn lookups_for(list: ReadList, book: AddressBook, mailing: Mailing) -> List<Lookup> {
  proved require is_book_of(book, mailing)
  claim is_looked_up(ReadList { ..list, lookups: result }, mailing)

  // Review still lists an exact list's names, so that none is passed over in silence.
  if list.is_exact { return leave_unmatched(mailing, list.id, list.pasted) }
  look_up(book, mailing, list.id, list.pasted)
}

// Whether each list was read from its own text, and they're in the order they were entered.
pub spec fn are_read_from(lists: Lists, mailing: Mailing) -> Bool {
  are_steps_read = lists.steps.size == mailing.steps.size and every at, draft in mailing.steps {
    step = lists.steps[at]
    step.operation == draft.operation
      and is_read_from(step.list, :step(draft.id), draft.name, draft.text)
      and step.list.is_exact == (draft.is_from_copied and draft.operation == :subtract)
  }

  are_teams_read = lists.teams.size == mailing.teams.size and every at, draft in mailing.teams {
    is_read_from(lists.teams[at], :team(draft.id), draft.name, draft.text)
      and not lists.teams[at].is_exact
  }

  are_steps_read
    and are_teams_read
    and is_read_from(lists.never_send, :never_send, "", mailing.never_send)
    and not lists.never_send.is_exact
}

pub spec fn is_read_from(list: ReadList, id: ListId, name: Str, text: Str) -> Bool {
  list.id == id
    and identical(list.pasted, parse(text))
    and (name.is_blank() or list.name == name.trim())
}

pub spec fn are_looked_up(lists: Lists, mailing: Mailing) -> Bool {
  are_steps_done = every step in lists.steps { is_looked_up(step.list, mailing) }
  are_teams_done = every team in lists.teams { is_looked_up(team, mailing) }
  are_steps_done and are_teams_done and is_looked_up(lists.never_send, mailing)
}

pub spec fn is_looked_up(list: ReadList, mailing: Mailing) -> Bool {
  if list.is_exact {
    every address: Email { not is_matched(address, list.id, list.lookups) }
  } else {
    are_lookups_of(list.lookups, mailing, list.id, list.pasted)
  }
}
