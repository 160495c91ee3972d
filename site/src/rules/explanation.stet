// Says why one person is in or out.
import email { Email }
import ./plan { Plan }
import ./selection { Operation, Step, is_in_after }

// What one step did with the person, and whether they were in afterward.
pub table Effect | is_in: Bool | is_change: Bool | sentence: Str {
  added          | true        | true            | "On this list, so added"
  repeated       | true        | false           | "On this list too, but counted once"
  removed        | false       | true            | "On this list, so taken out"
  kept           | true        | false           | "On this list, so kept"
  dropped        | false       | true            | "Not on this list, so taken out"
  already_out    | false       | false           | "On this list, but wasn’t in at this point"
  still_in       | true        | false           | "Not on this list"
  still_out      | false       | false           | "Not on this list"
}

table effect_of(operation: Operation, is_listed: Bool, was_in: Bool) -> Effect {
  :add       | true  | false => :added
  :add       | true  | true  => :repeated
  :subtract  | true  | true  => :removed
  :intersect | true  | true  => :kept
  :intersect | false | true  => :dropped
  _          | true  | false => :already_out
  _          | false | true  => :still_in
  _          | false | false => :still_out
}

// Whether the effect's sentence is true of this step.
pub spec fn is_true_of(effect: Effect, step: Step, address: Email) -> Bool {
  is_listed = step.addresses.has(address)
  match effect {
    :added | :repeated => is_listed and step.operation == :add
    :removed => is_listed and step.operation == :subtract
    :kept => is_listed and step.operation == :intersect
    :dropped => not is_listed and step.operation == :intersect
    :already_out => is_listed
    :still_in | :still_out => not is_listed
  }
}

pub fn trail(steps: [Step], address: Email) -> List<Effect> {
  claim result.size == steps.size
  claim every at, effect in result { effect.is_in == is_in_after(steps[..at + 1], address) }
  claim every at, effect in result {
    effect.is_change == (effect.is_in != is_in_after(steps[..at], address))
  }

  claim every at, effect in result { is_true_of(effect, steps[at], address) }

  var effects = List<Effect>(), is_in = false
  for at, step in steps {
    invariant effects.size == at and is_in == is_in_after(steps[..at], address)

    effect = effect_of(step.operation, step.addresses.has(address), is_in)
    is_in = effect.is_in
    effects.push(effect)
  }

  effects
}

// `step` is the position of the step that settled it.
pub type Verdict =
  | included(batch: Int, step: Int)
  | blocked
  | subtracted(step: Int)
  | not_kept(step: Int)
  | never_added

// Whether the step at `at` is of this kind, and is the last that moved the person in or out.
pub spec fn settles(
  steps: [Step],
  at: Int,
  address: Email,
  operation: Operation,
  is_listed: Bool,
) -> Bool {
  0 <= at < steps.size
    and steps[at].operation == operation
    and steps[at].addresses.has(address) == is_listed
    and is_in_after(steps[..at], address) != is_in_after(steps, address)
    and every later in at..steps.size {
      is_in_after(steps[..later + 1], address) == is_in_after(steps, address)
    }
}

pub fn verdict(plan: Plan, address: Email) -> Verdict {
  claim (result is :included(_, _)) == plan.remaining.has(address)
  claim if result is :included(batch, _) { plan.batches[batch].has(address) }
  claim (result is :blocked) == plan.never_send.has(address)
  claim never panics

  // The step that's blamed did what it's said to, and no later step undid it.
  claim match result {
    :included(_, step) => settles(plan.steps, step, address, :add, is_listed: true)
    :subtracted(step) => settles(plan.steps, step, address, :subtract, is_listed: true)
    :not_kept(step) => settles(plan.steps, step, address, :intersect, is_listed: false)
    :never_added => every step in plan.steps {
      step.operation != :add or not step.addresses.has(address)
    }
    :blocked => true
  }

  if plan.never_send.has(address) { return :blocked }
  effects = trail(plan.steps, address)
  last_change = effects.find_last_where(effect => effect.is_change)
  proof stays_after(plan.steps, address, (last_change else -1) + 1)
  step = last_change else return :never_added
  match effects[step] {
    :removed => :subtracted(step)
    :dropped => :not_kept(step)
    else => {
      batch = plan.batches.find_where(people => people.has(address))
        else panic("whoever remains is in a batch")
      :included(batch, step)
    }
  }
}

pub fn Verdict.reason(self, plan: Plan) -> Text {
  match self {
    :included(_, step) => "Added by “{plan.lists.steps[step].list.name}”"
    :blocked => "On the never-send list"
    :subtracted(step) => "Subtracted by “{plan.lists.steps[step].list.name}”"
    :not_kept(step) => "Not on “{plan.lists.steps[step].list.name}”"
    :never_added => "Not added by any step"
  }
}

// Says what came of each lone name that fits the person, or that they were given for.
pub fn name_remarks(plan: Plan, address: Email) -> List<Text> {
  plan.lists.all().flat_map(list => list.lookups.filter_map(lookup => {
    name = "“{lookup.lone.text}” on {list.name}"
    if lookup.status is :settled(given) and list.person(given, plan.corrections) == address {
      return Text("{name} is settled as this address.")
    }

    if not lookup.fits.has(address) { return none }
    if lookup.fits.size == 1 { return Text("{name} was matched to this address.") }
    outcome = if list.id == :never_send { "keeps them all out" } else { "stands for nobody" }
    Text("{name} fits {lookup.fits.size} addresses, and {outcome} until you choose one in Review.")
  }))
}

// If no step after the first `count` moves the person, they end up as those steps left them.
proof fn stays_after(steps: [Step], address: Email, count: Int) {
  require 0 <= count <= steps.size
  require every at in count..steps.size {
    is_in_after(steps[..at + 1], address) == is_in_after(steps[..at], address)
  }

  decreases steps.size - count
  claim is_in_after(steps, address) == is_in_after(steps[..count], address)

  if count < steps.size { stays_after(steps, address, count + 1) }
}
