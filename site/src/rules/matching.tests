import ./helpers { address }
import ./mailing { Mailing, StepDraft, TeamDraft }
import ./plain_lists { Entry, Mailbox, PlainList, fixes_for }
import ./plan { Plan }
import ./reminder { reminder }
import ./roster
import ./selection { Operation }

test "the batches, totals, teams and Everyone agree with plain lists of names" (
  invited: List<Entry>,
  later_steps: List<(Operation, Bool, List<Entry>)>,
  blocked: List<Entry>,
  team: List<Entry>,
  fixed: List<Mailbox>,
) {
  // In long lists, every name would fit several addresses.
  longest = each(2, 4, 100)
  steps = [(Operation.add, false, invited)] + later_steps.first_items(longest).list()
  var all = List.filled_by(steps.size, id => PlainList {
    id: :step(id),
    entries: steps[id].2,
    is_exact: steps[id].0 == :subtract and steps[id].1,
  })

  all.push(PlainList { id: :never_send, entries: blocked })
  all.push(PlainList { id: :team(-1), entries: team })
  for edit list in all { list.entries.truncate(min(longest, list.entries.size)) }
  (never_send, members) = (all[steps.size], all[steps.size + 1])

  var mailing = Mailing {
    never_send: never_send.text(),
    teams: [TeamDraft { id: -1, text: members.text() }],
  }

  for id, (operation, is_from_copied, _) in steps {
    mailing.steps.push(StepDraft { id, operation, is_from_copied, text: all[id].text() })
  }

  mailing.corrections = fixes_for(fixed)
  for list in all { mailing.answers.extend(list.answers()) }

  var model = List<Email>(), totals = List<Int>()
  for id, (operation, _, _) in steps {
    listed = all[id].people(all, fixed)
    match operation {
      :add => for somebody in listed {
        if not model.has(somebody) { model.push(somebody) }
      }
      :subtract => model.retain(somebody => not listed.has(somebody))
      :intersect => model.retain(somebody => listed.has(somebody))
    }

    totals.push(model.size)
  }

  model.retain(somebody => not never_send.people(all, fixed).has(somebody))
  plan = Plan.of(mailing)
  expect plan.remaining.keys() == model and plan.totals == totals
  expect Set.of(plan.batches.flat_map(batch => batch)) == Set.of(model)
  expect plan.teams == [Set.of(members.people(all, fixed)).intersection(Set.of(model))]
  everyone = roster.directory(plan)
  expect model.all(somebody => everyone.has(somebody))
}

fn remaining(mailing: Mailing) -> Text {
  Plan.of(mailing).remaining.map(member => Text(member.local_part)).join(" ")
}

test "a name is added at its own place in the list" {
  var mailing = reminder("a@x.io; Bo Chan; c@x.io; Di Ng")
  mailing.teams = [TeamDraft { id: 3, text: "Di Ng <d@x.io>, Bo Chan <b@x.io>" }]
  expect remaining(mailing) == "a b c d"
}

test "an answer that was saved before notes and rows were read still settles its name" {
  (text, former) = each(
    ("Ann Lee (Sales)", "Ann Lee Sales"),
    ("Ann Lee\tRequired Attendee\tNone", "Ann Lee Required Attendee None"),
  )
  var mailing = reminder("Ann Lee <a@x.io>, b@x.io", never_send: "{text}\nb@x.io")
  expect remaining(mailing) == ""
  mailing.answers = [SavedAnswer { list: :never_send, text: former, address: address("b@x.io") }]
  expect remaining(mailing) == "a"
}

test "someone who's only known by a fixed typo among the copied can be matched, and is listed" {
  var mailing = reminder("Ann Lee")
  mailing.subtract_copied("Ann Lee <ann@gmial.com>")
  mailing.corrections.accept(address("ann@gmial.com"), address("ann@gmail.com"))
  plan = Plan.of(mailing)
  everyone = roster.directory(plan)
  expect plan.batches == [[address("ann@gmail.com")]] and everyone.keys() == plan.batches[0]
  expect roster.lists_with(plan, address("ann@gmail.com")) == ["Invited"]
  expect roster.search(plan, everyone, "lee") == plan.batches[0]
}
