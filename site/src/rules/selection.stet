// Works out who remains after a stack of steps.
import email { Email }
import json { Json }

pub type Operation = add | subtract | intersect
pub Operation is Json

pub data Step { operation: Operation, addresses: Set<Email> }

// Says what the steps mean for one address. Nobody is in before the first step.
pub spec fn is_in_after(steps: [Step], address: Email) -> Bool {
  last = steps.last() else return false
  was_in = is_in_after(steps[..steps.size - 1], address)
  match last.operation {
    :add => was_in or last.addresses.has(address)
    :subtract => was_in and not last.addresses.has(address)
    :intersect => was_in and last.addresses.has(address)
  }
}

// `totals` has the number of addresses that are in after each step.
pub data Selection { remaining: Set<Email>, totals: List<Int> }

pub fn select(steps: [Step], never_send: Set<Email>) -> Selection {
  claim every address: Email {
    result.remaining.has(address) == (is_in_after(steps, address) and not never_send.has(address))
  }

  claim every address in never_send { not result.remaining.has(address) }
  claim every address in result.remaining {
    any step in steps { step.operation == :add and step.addresses.has(address) }
  }

  claim result.totals.size == steps.size

  var remaining = Set<Email>(), totals = List<Int>()
  for at, step in steps {
    invariant every address: Email { remaining.has(address) == is_in_after(steps[..at], address) }

    match step.operation {
      :add => remaining.add_all(step.addresses)
      :subtract => remaining.retain(address => not step.addresses.has(address))
      :intersect => remaining.retain(address => step.addresses.has(address))
    }

    totals.push(remaining.size)
  }

  // The never-send list isn't a step, so no step can come after it.
  remaining.retain(address => not never_send.has(address))
  Selection { remaining, totals }
}

pub spec fn takes_out(operation: Operation, is_listed: Bool) -> Bool {
  operation == if is_listed { :subtract } else { :intersect }
}

// Says who's in without running the steps one by one.
pub proof fn in_if_added_and_never_removed(steps: [Step], address: Email) {
  claim is_in_after(steps, address) == any at, step in steps {
    step.operation == :add and step.addresses.has(address) and every later in at + 1..steps.size {
      not takes_out(steps[later].operation, steps[later].addresses.has(address))
    }
  }

  if steps.size > 0 {
    in_if_added_and_never_removed(steps[..steps.size - 1], address)
  }
}
