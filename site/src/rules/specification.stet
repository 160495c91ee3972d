// Says who should get a mailing, straight from its text. None of this runs: Plan.of is proved to
// agree with it.
import email { Email }
import ./corrections { Corrections }
import ./mailing { ListId, Mailing, StepDraft }
import ./matching { fits, is_named, is_on_a_list }
import ./names { Name }
import ./parser { parse }
import ./pasted { Naming, Pasted }
import ./selection { takes_out }

// Some step adds the person, no later step takes them out, and they aren't on the never-send list.
pub spec fn should_get_it(mailing: Mailing, address: Email) -> Bool {
  not is_in_text(mailing, :never_send, mailing.never_send, address)
    and any at, step in mailing.steps {
      step.operation == :add
        and is_on_step(mailing, step, address)
        and every later in at + 1..mailing.steps.size {
          not takes_out(
            mailing.steps[later].operation,
            is_on_step(mailing, mailing.steps[later], address),
          )
        }
    }
}

// The address isn't on the never-send list in any way, and isn't one of the mailing's people.
pub spec fn may_get_copies(mailing: Mailing, address: Email) -> Bool {
  not parse(mailing.never_send).addresses.has(address)
    and not is_in_text(mailing, :never_send, mailing.never_send, address)
    and not should_get_it(mailing, address)
}

// Fixes and lookups apply to every list, except to a step that's subtracting the copied.
pub spec fn is_on_step(mailing: Mailing, step: StepDraft, address: Email) -> Bool {
  if step.is_from_copied and step.operation == :subtract {
    parse(step.text).addresses.has(address)
  } else {
    is_in_text(mailing, :step(step.id), step.text, address)
  }
}

pub spec fn is_in_text(mailing: Mailing, list: ListId, text: Str, address: Email) -> Bool {
  is_listed(address, parse(text), mailing.corrections)
    or is_named(mailing, list, parse(text), address)
}

// Whether the list has this address, or a typo for it.
pub spec fn is_listed(address: Email, pasted: Pasted, corrections: Corrections) -> Bool {
  any typed, _ in pasted.addresses { corrections.apply(typed) == address }
}

// A last step that subtracts copied addresses takes them out. If they have no names, that's all.
pub proof fn subtracts_exactly(earlier: Mailing, later: Mailing, step: StepDraft, address: Email) {
  require later.steps == earlier.steps + [step]
    and identical(later, Mailing { ..earlier, steps: later.steps })
  require step.is_from_copied and step.operation == :subtract
  claim if parse(step.text).addresses.has(address) { not should_get_it(later, address) }
  claim if parse(step.text).namings.is_empty() and not parse(step.text).addresses.has(address) {
    should_get_it(later, address) == should_get_it(earlier, address)
  }

  prove later.steps[earlier.steps.size] == step
  prove every at, other in earlier.steps { later.steps[at] == other }

  if parse(step.text).namings.is_empty() {
    prove every naming: Naming { is_on_a_list(later, naming) == is_on_a_list(earlier, naming) }

    prove every name: Name {
      every other: Email { fits(later, name, other) == fits(earlier, name, other) }
    }

    prove is_in_text(later, :never_send, later.never_send, address)
      == is_in_text(earlier, :never_send, earlier.never_send, address)
    prove every other in earlier.steps {
      is_on_step(later, other, address) == is_on_step(earlier, other, address)
    }
  }
}
