// Turns a mailing into its batches. The page shows and copies no batches but a Plan's.
import email { Email }
import ./answers { is_settled }
import ./batching {
  favors_higher_teams, has_each_once, is_tied_by_teams, keeps_teams, make_batches, stay_within,
}
import ./corrections { Corrections }
import ./lists { Lists, ReadList, are_looked_up, are_read_from }
import ./mailing { Mailing }
import ./matching { fits, is_matched, is_only_fit }
import ./own_copy { OwnCopy }
import ./packing { Group, Limit, all_fit, appearances, is_tight }
import ./parser { parse }
import ./selection { Step, in_if_added_and_never_removed, is_in_after, select }
import ./specification { is_in_text, is_listed, is_on_step, may_get_copies, should_get_it }

pub type Plan {
  pub readonly lists: Lists,
  pub readonly corrections: Corrections,
  pub readonly limit: Limit,
  // From here on, every address has been corrected, except in an exact step.
  pub readonly steps: List<Step>,
  pub readonly totals: List<Int>,
  pub readonly never_send: Set<Email>,
  pub readonly remaining: Set<Email>,
  // Each team's members who remain.
  pub readonly teams: List<Set<Email>>,
  // These have only the mailing's people. `copy_for` says which of them also go to the sender.
  pub readonly batches: List<Group>,
  pub readonly own_copy: OwnCopy,
}
  // The steps, the never-send list and the teams have just the people who are on their lists.
  claim @steps.size == @lists.steps.size and every at, step in @steps {
    step.operation == @lists.steps[at].operation
      and has_people_of(step.addresses, @lists.steps[at].list, @corrections)
  }
  claim has_people_of(@never_send, @lists.never_send, @corrections)
  claim @teams.size == @lists.teams.size and every at, team in @teams {
    every address: Email {
      team.has(address)
        == (@remaining.has(address) and is_on(address, @lists.teams[at], @corrections))
    }
  }
  // Whoever the steps leave in remains, unless they're on the never-send list.
  claim every address: Email {
    @remaining.has(address) == (is_in_after(@steps, address) and not @never_send.has(address))
  }
  // Each remaining address is in exactly one batch, and no other address is in any.
  claim has_each_once(@batches, @remaining)
  // No batch is empty or over the limit.
  claim all_fit(@batches, @limit)
  // A place is left for any copy, unless a team needs it.
  claim stay_within(@batches, @teams, @own_copy.room(@limit))
  // No two batches could have been one, with a place left for any copy.
  claim is_tight(@batches, @own_copy.room(@limit))
  // A team is split only when no batch could hold it.
  claim keeps_teams(@batches, @teams, @limit)
  // Where teams that share people can't all be whole, the higher ones are.
  claim favors_higher_teams(@batches, @teams, @limit)

pub fn Plan.new(lists: Lists, corrections: Corrections, limit: Limit, copy_to: Str) -> Plan {
  proved require not lists.never_send.is_exact
  proved require every step in lists.steps { not step.list.is_exact or step.operation == :subtract }
  proved require every address, _ in corrections.fixes {
    every step in lists.steps { not is_matched(address, step.list.id, step.list.lookups) }
  }

  claim identical(result.lists, lists) and identical(result.corrections, corrections)
  claim result.limit == limit
  claim result.own_copy
    == own_copy.decide(copy_to, lists.never_send.pasted, result.never_send, result.remaining)

  // A never-send address is in no batch, either as it was typed or as it was corrected.
  claim every typed, _ in lists.never_send.pasted.addresses {
    every batch in result.batches {
      not batch.has(typed) and not batch.has(corrections.apply(typed))
    }
  }

  steps = lists.steps.map(step => Step {
    operation: step.operation,
    addresses: people_on(step.list, corrections),
  })

  never_send = people_on(lists.never_send, corrections)
  selection = select(steps, never_send)
  (remaining, totals) = (selection.remaining, selection.totals)
  teams = lists.teams.map(team => people_on(team, corrections).intersection(remaining))
  sender = own_copy.decide(copy_to, lists.never_send.pasted, never_send, remaining)
  batches = make_batches(remaining, teams, limit, sender.room(limit))

  // Batches have only corrected addresses, so blocking the right spelling keeps its typo out too.
  prove every address in remaining { not corrections.fixes.has(address) }

  Plan {
    lists,
    corrections,
    limit,
    steps,
    totals,
    never_send,
    remaining,
    teams,
    batches,
    own_copy: sender,
  }
}

// Returns the address that goes after the batch's people, if there's one and it has room.
pub fn Plan.copy_for(self, batch: [Email]) -> Email? {
  if @own_copy is :sent_to(address) and batch.size < @limit { address } else { none }
}

pub fn Plan.of(mailing: Mailing) -> Plan {
  // With these, Plan's own claims are about the mailing that was entered.
  claim are_read_from(result.lists, mailing) and are_looked_up(result.lists, mailing)
  claim identical(result.corrections, mailing.corrections) and result.limit == mailing.limit

  // Whoever should get the message gets it once, and nobody else gets it.
  claim every address: Email {
    appearances(result.batches, address) == Int(should_get_it(mailing, address))
  }

  // No message is too large to send, and nobody who's blocked is mailed.
  claim every batch in result.batches { batch.size <= mailing.limit }
  claim every blocked, _ in parse(mailing.never_send).addresses {
    every batch in result.batches { not batch.has(blocked) }
  }

  // A name on the never-send list keeps out everyone it fits, until the user says who was meant.
  claim every name, lone in parse(mailing.never_send).lone_names {
    is_settled(mailing.answers, :never_send, parse(mailing.never_send), name, lone)
      or every batch in result.batches {
        every address in batch { not fits(mailing, name, address) }
      }
  }

  // Nobody is mailed on a guess. They're written in a step that adds, or are all that a name there
  // fits.
  claim every batch in result.batches {
    every address in batch {
      any step in mailing.steps {
        step.operation == :add
          and (is_listed(address, parse(step.text), mailing.corrections)
            or any name, _ in parse(step.text).lone_names { is_only_fit(mailing, name, address) })
      }
    }
  }

  // A copy goes to the address that was entered, and nowhere else. It puts no message over the
  // limit, and doesn't reach anyone who's blocked or who's in a batch already.
  claim every batch in result.batches {
    if result.copy_for(batch) is some(sender) {
      own_copy.read_address(mailing.copy_to) == sender
        and batch.size + 1 <= mailing.limit
        and may_get_copies(mailing, sender)
    }
  }

  // Any other address misses a batch only if that's full, and can't be cut without splitting a
  // team.
  claim if own_copy.read_address(mailing.copy_to) is some(sender)
      and may_get_copies(mailing, sender) {
    every batch in result.batches {
      result.copy_for(batch) == sender
        or (batch.size == mailing.limit and is_tied_by_teams(batch, result.batches, result.teams))
    }
  }

  // With no copy to send, no two batches would fit in the whole limit.
  claim (own_copy.read_address(mailing.copy_to) is some(sender) and may_get_copies(mailing, sender))
    or is_tight(result.batches, mailing.limit)

  plan = Plan(Lists.of(mailing), mailing.corrections, mailing.limit, mailing.copy_to)
  prove every at, step in mailing.steps {
    every address: Email {
      plan.steps[at].addresses.has(address) == is_on_step(mailing, step, address)
    }
  }

  prove every address: Email {
    plan.never_send.has(address) == is_in_text(mailing, :never_send, mailing.never_send, address)
  }

  prove every address: Email {
    plan.remaining.has(address) == should_get_it(mailing, address)
  } by {
    in_if_added_and_never_removed(plan.steps, address)
  }

  prove every batch in plan.batches {
    every address in batch { should_get_it(mailing, address) }
  }

  plan
}

pub spec fn is_on(address: Email, list: ReadList, corrections: Corrections) -> Bool {
  if list.is_exact {
    list.pasted.addresses.has(address)
  } else {
    is_listed(address, list.pasted, corrections) or is_matched(address, list.id, list.lookups)
  }
}

pub spec fn has_people_of(addresses: Set<Email>, list: ReadList, corrections: Corrections) -> Bool {
  every address: Email { addresses.has(address) == is_on(address, list, corrections) }
}

// A name's address goes where the name is, so that it's batched as if it were written there.
fn people_on(list: ReadList, corrections: Corrections) -> Set<Email> {
  claim has_people_of(result, list, corrections)
  claim list.is_exact or every address in result {
    not corrections.fixes.has(address) or is_matched(address, list.id, list.lookups)
  }

  if list.is_exact { return Set.of(list.pasted.addresses.keys()) }
  written = list.pasted.addresses.keys().map(typed => corrections.apply(typed))
  var people = Set<Email>(), done = 0
  for at, lookup in list.lookups {
    invariant 0 <= done <= written.size and every address: Email {
      people.has(address)
        == (written[..done].has(address) or is_matched(address, list.id, list.lookups[..at]))
    }

    people.extend(written[done..lookup.lone.addresses_before])
    done = lookup.lone.addresses_before
    people.extend(lookup.stands_for(list.id))
  }

  people.extend(written[done..])
  people
}
