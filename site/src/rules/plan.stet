// Turns a mailing into its batches. The page shows and copies no batches but a Plan's.
import email { Email }
import ./batching { favors_higher_teams, has_each_once, keeps_teams, make_batches }
import ./corrections { Corrections }
import ./mailing { ListId, Mailing, StepDraft }
import ./matching { AddressBook, Lookup, look_up }
import ./packing { Group, Limit, all_fit, appearances, is_tight }
import ./pasted { Pasted, parse }
import ./selection {
  Operation, Step, in_if_added_and_never_removed, is_in_after, select, takes_out,
}

pub data StepList {
  id: Int,
  name: Text,
  operation: Operation,
  is_from_copied: Bool,
  pasted: Pasted,
  lookups: List<Lookup> = [],
}

// A message to a typo didn't reach the right address, so that mustn't be subtracted for it.
pub fn StepList.ignores_fixes(self) -> Bool { @is_from_copied and @operation == :subtract }

pub data TeamList { id: Int, name: Text, pasted: Pasted, lookups: List<Lookup> = [] }

// A mailing's lists once they've been read. What was pasted has no typo corrected.
pub data Lists {
  steps: List<StepList>,
  never_send: Pasted,
  never_send_lookups: List<Lookup> = [],
  teams: List<TeamList>,
}

// Whether each step and team was read from its own text, and they're in the order they were
// entered.
pub spec fn are_read_from(lists: Lists, mailing: Mailing) -> Bool {
  are_steps_read = lists.steps.size == mailing.steps.size and every at, draft in mailing.steps {
    step = lists.steps[at]
    step.id == draft.id
      and step.operation == draft.operation
      and step.is_from_copied == draft.is_from_copied
      and identical(step.pasted, parse(draft.text))
      and (draft.name.is_blank() or step.name == draft.name.trim())
  }

  are_teams_read = lists.teams.size == mailing.teams.size and every at, draft in mailing.teams {
    team = lists.teams[at]
    team.id == draft.id
      and identical(team.pasted, parse(draft.text))
      and (draft.name.is_blank() or team.name == draft.name.trim())
  }

  are_steps_read and are_teams_read and identical(lists.never_send, parse(mailing.never_send))
}

fn read_lists(mailing: Mailing) -> Lists {
  claim are_read_from(result, mailing)

  var lists = Lists { steps: [], never_send: parse(mailing.never_send), teams: [] }
  for at, step in mailing.steps {
    name = name_or(step.name, "Step {at + 1}")
    lists.steps.push(StepList {
      id: step.id,
      name,
      operation: step.operation,
      is_from_copied: step.is_from_copied,
      pasted: parse(step.text),
    })
  }

  for at, team in mailing.teams {
    name = name_or(team.name, "Team {at + 1}")
    lists.teams.push(TeamList { id: team.id, name, pasted: parse(team.text) })
  }

  lists
}

fn with_lookups(take lists: Lists, mailing: Mailing) -> Lists {
  namings = lists.steps.flat_map(step => step.pasted.namings)
    + lists.never_send.namings
    + lists.teams.flat_map(team => team.pasted.namings)
  book = AddressBook(namings, mailing.corrections)
  blank = AddressBook([], mailing.corrections)
  for edit step in lists.steps {
    source = if step.ignores_fixes() { blank } else { book }
    step.lookups = look_up(:step(step.id), step.pasted, source, mailing.settled)
  }

  lists.never_send_lookups = look_up(:never_send, lists.never_send, book, mailing.settled)
  for edit team in lists.teams {
    team.lookups = look_up(:team(team.id), team.pasted, book, mailing.settled)
  }

  lists
}

fn name_or(name: Str, default: Str) -> Text {
  if name.is_blank() { default } else { name.trim() }
}

pub type Plan {
  pub readonly lists: Lists,
  pub readonly corrections: Corrections,
  pub readonly limit: Limit,
  // From here on, every address has been corrected, except in a step that ignores fixes.
  pub readonly steps: List<Step>,
  pub readonly totals: List<Int>,
  pub readonly never_send: Set<Email>,
  pub readonly remaining: Set<Email>,
  // Each team's members who remain.
  pub readonly teams: List<Set<Email>>,
  pub readonly batches: List<Group>,
}
  // The steps, the never-send list and the teams have just the people who are on their lists.
  claim @steps.size == @lists.steps.size and every at, step in @steps {
    list = @lists.steps[at]
    step.operation == list.operation
      and if list.ignores_fixes() {
        every address: Email {
          step.addresses.has(address) == list.pasted.names.has(address)
        }
      } else {
        is_corrected(step.addresses, list.pasted, @corrections)
      }
  }
  claim is_corrected(@never_send, @lists.never_send, @corrections)
  claim @teams.size == @lists.teams.size and every at, team in @teams {
    every address: Email {
      team.has(address)
        == (@remaining.has(address) and is_listed(address, @lists.teams[at].pasted, @corrections))
    }
  }
  // Whoever the steps leave in remains, unless they're on the never-send list.
  claim every address: Email {
    @remaining.has(address) == (is_in_after(@steps, address) and not @never_send.has(address))
  }
  // Each remaining address is in exactly one batch, and no other address is in any.
  claim has_each_once(@batches, @remaining)
  // No batch is empty or over the limit.
  claim all_fit(@batches, @limit)
  // No two batches could have been one.
  claim is_tight(@batches, @limit)
  // A team is split only when no batch could hold it.
  claim keeps_teams(@batches, @teams, @limit)
  // Where teams that share people can't all be whole, the higher ones are.
  claim favors_higher_teams(@batches, @teams, @limit)

pub fn Plan.new(lists: Lists, corrections: Corrections, limit: Limit) -> Plan {
  claim identical(result.lists, lists) and identical(result.corrections, corrections)
  claim result.limit == limit

  // A never-send address is in no batch, either as it was typed or as it was corrected.
  claim every typed, _ in lists.never_send.names {
    every batch in result.batches {
      not batch.has(typed) and not batch.has(corrections.apply(typed))
    }
  }

  steps = lists.steps.map(step => Step {
    operation: step.operation,
    addresses: if step.ignores_fixes() {
      Set.of(step.pasted.names.keys())
    } else {
      people_on(:step(step.id), step.pasted, step.lookups, corrections)
    },
  })

  never_send = people_on(:never_send, lists.never_send, lists.never_send_lookups, corrections)
  selection = select(steps, never_send)
  (remaining, totals) = (selection.remaining, selection.totals)
  teams = lists.teams.map(
    team => people_on(:team(team.id), team.pasted, team.lookups, corrections)
      .intersection(remaining)
  )
  batches = make_batches(remaining, teams, limit)

  // Batches have only corrected addresses, so blocking the right spelling keeps its typo out too.
  prove every address in remaining { not corrections.fixes.has(address) }
  prove every batch in batches {
    every address in batch { remaining.has(address) }
  }

  Plan { lists, corrections, limit, steps, totals, never_send, remaining, teams, batches }
}

pub fn Plan.of(mailing: Mailing) -> Plan {
  // With these, Plan's own claims are about the mailing that was entered.
  claim are_read_from(result.lists, mailing)
  claim identical(result.corrections, mailing.corrections) and result.limit == mailing.limit

  // Whoever should get the message gets it once, and nobody else gets it.
  claim every address: Email {
    appearances(result.batches, address) == Int(should_get_it(mailing, address))
  }

  // No message is too large to send, and nobody who's blocked is mailed.
  claim every batch in result.batches { batch.size <= mailing.limit }
  claim every blocked, _ in parse(mailing.never_send).names {
    every batch in result.batches { not batch.has(blocked) }
  }

  plan = Plan(with_lookups(read_lists(mailing), mailing), mailing.corrections, mailing.limit)
  prove every address: Email {
    plan.remaining.has(address) == should_get_it(mailing, address)
  } by {
    in_if_added_and_never_removed(plan.steps, address)
  }

  plan
}

// Some step adds the person, no later step takes them out, and they aren't on the never-send list.
pub spec fn should_get_it(mailing: Mailing, address: Email) -> Bool {
  not is_in_text(mailing, mailing.never_send, address) and any at, step in mailing.steps {
    step.operation == :add
      and is_on_step(mailing, step, address)
      and every later in at + 1..mailing.steps.size {
        not takes_out(
          mailing.steps[later].operation,
          is_on_step(mailing, mailing.steps[later], address),
        )
      }
  }
}

// Fixes apply to every list, except to a step that's subtracting the copied.
pub spec fn is_on_step(mailing: Mailing, step: StepDraft, address: Email) -> Bool {
  if step.is_from_copied and step.operation == :subtract {
    parse(step.text).names.has(address)
  } else {
    is_in_text(mailing, step.text, address)
  }
}

pub spec fn is_in_text(mailing: Mailing, text: Str, address: Email) -> Bool {
  is_listed(address, parse(text), mailing.corrections)
}

// Whether the list has this address, or a typo for it.
pub spec fn is_listed(address: Email, pasted: Pasted, corrections: Corrections) -> Bool {
  any typed, _ in pasted.names { corrections.apply(typed) == address }
}

pub spec fn is_corrected(addresses: Set<Email>, pasted: Pasted, corrections: Corrections) -> Bool {
  every address: Email {
    addresses.has(address) == is_listed(address, pasted, corrections)
  }
}

// A name's address goes where the name is, so that it's batched as if it were written there.
fn people_on(
  list: ListId,
  pasted: Pasted,
  lookups: [Lookup],
  corrections: Corrections,
) -> Set<Email> {
  claim is_corrected(result, pasted, corrections)
  claim every address in result { not corrections.fixes.has(address) }

  written = pasted.names.keys().map(typed => corrections.apply(typed))
  var people = Set<Email>(), done = 0
  for lookup in lookups {
    people.extend(written[done..lookup.lone.position])
    done = lookup.lone.position
    people.extend(lookup.stands_for(list))
  }

  people.extend(written[done..])
  people
}
