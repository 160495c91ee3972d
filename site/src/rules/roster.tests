import ./helpers { Somebody, person }
import ./mailing { Mailing, StepDraft, TeamDraft }

test "everyone is found by the name that each list gives them" (
  steps: List<Somebody>,
  blocked: Somebody,
  teams: List<Somebody>,
) {
  people = steps + [blocked] + teams
  entries = List.filled_by(people.size, at => Text("Name{at}x <{person(people[at])}>"))
  var entered = Mailing { never_send: entries[steps.size] }
  for id, text in entries {
    if id < steps.size { entered.steps.push(StepDraft { id, operation: :add, text }) }
    if id > steps.size { entered.teams.push(TeamDraft { id, text }) }
  }

  planned = Plan.of(entered)
  for at, number in people {
    expect search(planned, directory(planned), "name{at}x") == [person(number)]
  }
}
