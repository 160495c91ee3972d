// Reads a mailing's lists, and looks up their lone names.
import email { Email }
import ./mailing { Mailing }
import ./matching {
  AddressBook, Lookup, are_lookups_of, is_book_of, is_matched, is_on_a_list, look_up, look_up_in,
}
import ./parser { parse }
import ./pasted { Naming, Pasted }
import ./selection { Operation }

pub data StepList {
  id: Int,
  name: Text,
  operation: Operation,
  is_from_copied: Bool,
  pasted: Pasted,
  lookups: List<Lookup> = [],
}

// A message to a typo didn't reach the right address, so that mustn't be subtracted for it.
pub fn StepList.ignores_fixes(self) -> Bool { @is_from_copied and @operation == :subtract }

pub data TeamList { id: Int, name: Text, pasted: Pasted, lookups: List<Lookup> = [] }

// A mailing's lists once they've been read. What was pasted has no typo corrected.
pub data Lists {
  steps: List<StepList>,
  never_send: Pasted,
  never_send_lookups: List<Lookup> = [],
  teams: List<TeamList>,
}

// Whether each step and team was read from its own text, and they're in the order they were
// entered.
pub spec fn are_read_from(lists: Lists, mailing: Mailing) -> Bool {
  are_steps_read = lists.steps.size == mailing.steps.size and every at, draft in mailing.steps {
    step = lists.steps[at]
    step.id == draft.id
      and step.operation == draft.operation
      and step.is_from_copied == draft.is_from_copied
      and identical(step.pasted, parse(draft.text))
      and (draft.name.is_blank() or step.name == draft.name.trim())
  }

  are_teams_read = lists.teams.size == mailing.teams.size and every at, draft in mailing.teams {
    team = lists.teams[at]
    team.id == draft.id
      and identical(team.pasted, parse(draft.text))
      and (draft.name.is_blank() or team.name == draft.name.trim())
  }

  are_steps_read and are_teams_read and identical(lists.never_send, parse(mailing.never_send))
}

pub fn read_lists(mailing: Mailing) -> Lists {
  claim are_read_from(result, mailing)

  var lists = Lists { steps: [], never_send: parse(mailing.never_send), teams: [] }
  for at, step in mailing.steps {
    name = name_or(step.name, "Step {at + 1}")
    lists.steps.push(StepList {
      id: step.id,
      name,
      operation: step.operation,
      is_from_copied: step.is_from_copied,
      pasted: parse(step.text),
    })
  }

  for at, team in mailing.teams {
    name = name_or(team.name, "Team {at + 1}")
    lists.teams.push(TeamList { id: team.id, name, pasted: parse(team.text) })
  }

  lists
}

pub spec fn are_looked_up(lists: Lists, mailing: Mailing) -> Bool {
  are_steps_done = every step in lists.steps { is_step_looked_up(step, mailing) }
  are_teams_done = every team in lists.teams {
    are_lookups_of(team.lookups, mailing, :team(team.id), team.pasted)
  }

  are_steps_done
    and are_teams_done
    and are_lookups_of(lists.never_send_lookups, mailing, :never_send, lists.never_send)
}

pub spec fn is_step_looked_up(step: StepList, mailing: Mailing) -> Bool {
  if step.ignores_fixes() {
    every address: Email { not is_matched(address, :step(step.id), step.lookups) }
  } else {
    are_lookups_of(step.lookups, mailing, :step(step.id), step.pasted)
  }
}

fn address_book(lists: Lists, mailing: Mailing) -> AddressBook {
  proved require are_read_from(lists, mailing)
  claim is_book_of(result, mailing)

  on_steps = lists.steps.flat_map(step => step.pasted.namings)
  on_teams = lists.teams.flat_map(team => team.pasted.namings)
  prove every naming: Naming {
    on_steps.has(naming) == any step in mailing.steps { parse(step.text).namings.has(naming) }
  }

  prove every naming: Naming {
    on_teams.has(naming) == any team in mailing.teams { parse(team.text).namings.has(naming) }
  }

  namings = on_steps + lists.never_send.namings + on_teams
  prove every naming: Naming { namings.has(naming) == is_on_a_list(mailing, naming) }

  AddressBook(namings, mailing.corrections)
}

pub fn with_lookups(take lists: Lists, mailing: Mailing) -> Lists {
  proved require are_read_from(lists, mailing)
  claim are_read_from(result, mailing) and are_looked_up(result, mailing)

  book = address_book(lists, mailing)
  steps = lists.steps.map(step => StepList {
    ..step,
    lookups: if step.ignores_fixes() {
      look_up_in(AddressBook([], mailing.corrections), :step(step.id), step.pasted, mailing.answers)
    } else {
      look_up(book, mailing, :step(step.id), step.pasted)
    },
  })

  teams = lists.teams.map(team => TeamList {
    ..team,
    lookups: look_up(book, mailing, :team(team.id), team.pasted),
  })

  never_send_lookups = look_up(book, mailing, :never_send, lists.never_send)
  Lists { ..lists, steps, never_send_lookups, teams }
}

fn name_or(name: Str, default: Str) -> Text {
  if name.is_blank() { default } else { name.trim() }
}
