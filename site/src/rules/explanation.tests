import ./helpers { Somebody, person }
import ./mailing { Mailing, StepDraft }

fn plan_for(steps: [(Operation, List<Somebody>)], blocked: Int) -> Plan {
  drafts = List.filled_by(steps.size, id => StepDraft {
    id,
    operation: steps[id].0,
    text: steps[id].1.map(number => Text("{person(number)}")).join(","),
  })

  Plan.of(Mailing { steps: drafts, never_send: "{person(blocked)}", limit: 2 })
}

test "the reason is the last step that moved the person in or out" {
  plan = plan_for(
    [(:add, [0, 1, 2, 3, 4]), (:subtract, [1, 2, 5]), (:add, [0, 1]), (:intersect, [0, 1, 4, 5])],
    4,
  )
  expect List.filled_by(6, number => verdict(plan, person(number)).reason(plan)) == [
    "Added by “Step 1”",
    "Added by “Step 3”",
    "Subtracted by “Step 2”",
    "Not on “Step 4”",
    "On the never-send list",
    "Not added by any step",
  ]
  expect trail(plan.steps, person(0)) == [:added, :still_in, :repeated, :kept]
  expect trail(plan.steps, person(5)) == [:still_out, :already_out, :still_out, :already_out]
}

test "every verdict is borne out by the lists" (
  steps: List<(Operation, List<Somebody>)>,
  blocked: Somebody,
  asked: Somebody,
) {
  plan = plan_for(steps, blocked)
  facts = steps.map(step => (step.0, step.1.has(asked)))
  match verdict(plan, person(asked)) {
    :included(batch, step) =>
      expect plan.batches[batch].has(person(asked)) and facts[step] == (:add, true)
    :blocked => expect asked == blocked
    :subtracted(step) =>
      expect facts[step] == (:subtract, true) and not facts[step..].has((:add, true))
    :not_kept(step) =>
      expect facts[step] == (:intersect, false) and not facts[step..].has((:add, true))
    :never_added => expect not facts.has((:add, true))
  }
}

test "each step's sentence says whether the person was on its list, and what came of that" {
  steps: List<(Operation, List<Somebody>)> = [
    (:subtract, [1]), (:add, [2]), (:add, [1]), (:add, [1]), (:subtract, [2]), (:intersect, [1]),
    (:subtract, [1]), (:add, [1]), (:intersect, [2]),
  ]
  expect trail(plan_for(steps, 0).steps, person(1)).map(effect => effect.sentence) == [
    "On this list, but wasn’t in at this point",
    "Not on this list",
    "On this list, so added",
    "On this list too, but counted once",
    "Not on this list",
    "On this list, so kept",
    "On this list, so taken out",
    "On this list, so added",
    "Not on this list, so taken out",
  ]
}
