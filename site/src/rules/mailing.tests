import ./helpers { address }
import ./names { read_name }
import ./next_mailing { next_mailing }
import ./parser { parse }

fn texts(mailing: Mailing) -> List<Text> {
  mailing.steps.map(step => step.text) + [mailing.never_send] + mailing.teams.map(team => team.text)
}

fn five_lists() -> Mailing {
  Mailing {
    steps: [StepDraft { id: 1, operation: :add }, StepDraft { id: 2, operation: :add }],
    teams: [TeamDraft { id: 3 }, TeamDraft { id: 4 }],
  }
}

test "a line goes on the list that it's meant for, and on no other" {
  var mailing = five_lists()
  mailing.add_line(:step(2), "a")
  mailing.add_line(:never_send, "b")
  mailing.add_line(:team(3), "c")
  mailing.add_line(:team(3), "d")
  expect texts(mailing) == ["", "a", "b", "c\nd", ""]
}

test "taking back one name's address leaves every other answer" {
  (a, b) = (address("a@x.io"), address("ba@x.io"))
  others = [
    SavedAnswer { list: :never_send, text: "Bo Ek", address: a },
    SavedAnswer { list: :never_send, text: "Al Ng", address: none },
    SavedAnswer { list: :step(1), text: "Al Ng", address: a },
  ]
  var mailing = Mailing { never_send: "Al Ng; Bo Ek\n{a}\n{a}\n{b}", answers: others }
  mailing.answers.push(SavedAnswer { list: :never_send, text: "Ng, Al", address: a })
  name = read_name("Al Ng")
  lone = parse(mailing.never_send).lone_names.get(name) else panic("Al Ng has no address")
  mailing.take_back(:never_send, name, lone, a)
  expect mailing.answers == others and mailing.never_send == "Al Ng; Bo Ek\n{a}\n{b}"
}

test "removing a list leaves the others, and the answers about them" {
  lists: List<ListId> = [:step(1), :step(2), :never_send, :team(3), :team(4)]
  var mailing = five_lists()
  for at, list in lists {
    mailing.add_line(list, "{at}")
    mailing.answers.push(SavedAnswer { list, text: "{at}", address: none })
  }

  mailing.remove(:step(1))
  mailing.remove(:team(4))
  expect texts(mailing) == ["1", "2", "3"]
  expect mailing.answers.map(answer => answer.text) == ["1", "2", "3"]
  expect next_mailing(mailing).answers.map(answer => answer.text) == ["2", "3"]
}
