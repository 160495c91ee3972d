import ./helpers { Somebody, person }
import ./mailing { Mailing, StepDraft, TeamDraft }
import ./selection { Operation }

test "everyone is found by the name that each list gives them" (
  steps: List<Somebody>,
  blocked: Somebody,
  teams: List<Somebody>,
) {
  people = steps + [blocked] + teams
  entries = List.filled_by(people.size, at => Text("Name{at}x <{person(people[at])}>"))
  var entered = Mailing { never_send: entries[steps.size] }
  for id, text in entries {
    if id < steps.size { entered.steps.push(StepDraft { id, operation: :add, text }) }
    if id > steps.size { entered.teams.push(TeamDraft { id, text }) }
  }

  planned = Plan.of(entered)
  for at, number in people {
    expect search(planned, directory(planned), "name{at}x") == [person(number)]
  }
}

test "everyone is said to be on just the steps that use their address" (
  listed: List<(Somebody, Operation, Bool)>,
  fixes: List<(Somebody, Somebody)>,
) {
  var entered = Mailing {}
  for id, (number, operation, is_from_copied) in listed {
    entered.steps.push(StepDraft {
      id,
      operation,
      name: "{id}",
      text: "{person(number)}",
      is_from_copied,
    })
  }

  for (wrong, right) in fixes { entered.corrections.accept(person(wrong), person(right)) }
  planned = Plan.of(entered)
  for address, _ in directory(planned) {
    steps = entered.steps.filter(step => planned.steps[step.id].addresses.has(address))
    expect lists_with(planned, address) == steps.map(step => step.name)

    // Review and Everyone are drawn from the directory.
    expect not steps.is_empty() and not entered.corrections.fixes.has(address)
  }
}
