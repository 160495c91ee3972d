import ./helpers { Somebody, people, person }

fn step(operation: Operation, numbers: [Int]) -> Step {
  Step { operation, addresses: people(numbers) }
}

test "steps run from the top down" {
  steps = [
    step(:add, [1, 2, 3, 4]),
    step(:subtract, [2, 3, 9]),
    step(:add, [3, 4, 5]),
    step(:intersect, [2, 3, 5]),
  ]
  expect select(steps, Set()) == Selection { remaining: people([3, 5]), totals: [4, 2, 4, 2] }
}

test "nobody remains unless a step adds them" {
  expect select([], people([1])).remaining.is_empty()
  expect select([step(:intersect, [1]), step(:subtract, [2])], Set()).remaining.is_empty()
}

test "people stay in the order in which they were added" {
  selection = select([step(:add, [5, 1, 4, 2, 3]), step(:subtract, [1])], people([5]))
  expect selection.remaining.keys() == [4, 2, 3].map(person)
}

test "not even the last step can add a never-send address" (
  earlier: List<(Operation, Somebody)>,
  blocked: Somebody,
) {
  steps =
    earlier.map(((operation, number)) => step(operation, [number])) + [step(:add, [blocked, 99])]
  remaining = select(steps, people([blocked])).remaining
  expect remaining.has(person(99)) and not remaining.has(person(blocked))
}
