import ./helpers { Somebody, address, person }
import ./mailing { Mailing, TeamDraft }
import ./plan { Plan }
import ./reminder { reminder }

const pat = "pat@x.io"

// Returns everyone that each message goes to.
fn messages(mailing: Mailing) -> List<List<Email>> {
  plan = Plan.of(mailing)
  plan.batches.map(batch => if plan.copy_for(batch) is some(sender) {
    batch + [sender]
  } else {
    batch
  })
}

// Returns each message as its addresses, with spaces between.
fn to_lines(mailing: Mailing) -> List<Text> {
  messages(mailing).map(message => message.map(to => Text("{to}")).join(" "))
}

expect to_lines(reminder("", copy_to: pat)) == []

test "case and spaces around the address don't matter" {
  typed = each("pat@x.io", " PAT@X.io ", "\tpat@x.io\u{a0}")
  expect to_lines(reminder("a@x.io", copy_to: typed)) == ["a@x.io pat@x.io"]
}

test "blank, or anything but one plain address, adds no copy and takes no place" {
  typed =
    each("", " \u{a0}", "pat@", "pat", "pat@x", "pat@x.io; b@x.io", "Pat <pat@x.io>", "p@x.io,")
  mailing = reminder("a@x.io b@x.io c@x.io", copy_to: typed)
  expect to_lines(mailing) == ["a@x.io b@x.io c@x.io"]
  expect Plan.of(mailing).own_copy == if typed.has('p') { :unreadable } else { :unwanted }
}

test "the copy counts toward the limit" {
  expect to_lines(reminder("a@x.io b@x.io c@x.io", copy_to: pat))
    == ["a@x.io b@x.io pat@x.io", "c@x.io pat@x.io"]
  expect to_lines(Mailing { ..reminder("a@x.io b@x.io", copy_to: pat), limit: 1 })
    == ["a@x.io", "b@x.io"]
}

test "an address on Never send gets no copy, as typed, as corrected or by name" {
  var mailing = reminder("a@x.io; Pat Ng <pat@x.oi>", copy_to: pat)
  mailing.corrections.accept(address("pat@x.oi"), address("pat@x.io"))
  (mailing.never_send, mailing.copy_to) = each(
    ("PAT@x.io", "pat@x.io"),
    ("pat@x.oi", "pat@x.io"),
    ("pat@x.oi", "pat@x.oi"),
    ("Ng, Pat", "pat@x.io"),
  )
  expect to_lines(mailing) == ["a@x.io"] and Plan.of(mailing).own_copy is :blocked(_)
}

test "a fix doesn't change the copy's address" {
  var mailing = reminder("pat@x.oi", copy_to: "pat@x.oi")
  mailing.corrections.accept(address("pat@x.oi"), address("pat@x.io"))
  expect to_lines(mailing) == ["pat@x.io pat@x.oi"]
}

test "someone who's still in is mailed once, and gets every batch once they're subtracted" {
  var mailing = reminder("a@x.io pat@x.io b@x.io c@x.io", copy_to: pat)
  expect to_lines(mailing) == ["a@x.io pat@x.io b@x.io", "c@x.io"]
  mailing.steps[1].text = pat
  expect to_lines(mailing) == ["a@x.io b@x.io pat@x.io", "c@x.io pat@x.io"]
}

type SmallLimit = Int where 1 <= it <= 5
type Few = List<Somebody> where it.size <= 6

fn as_text(numbers: [Somebody]) -> Text { numbers.map(who => Text("{person(who)}")).join("; ") }

test "whoever asks for a copy, the mailing's rules hold of the messages that go out" (
  invited: List<Somebody>,
  blocked: Few,
  team: Few,
  sender: Somebody,
  limit: SmallLimit,
) {
  plain = Mailing {
    ..reminder(as_text(invited)),
    never_send: as_text(blocked),
    teams: [TeamDraft { id: 3, text: as_text(team) }],
    limit,
  }

  sent = messages(Mailing { ..plain, copy_to: "{person(sender)}" })
  remaining = Set.of(invited.filter(who => not blocked.has(who)).map(who => person(who)))
  members = Set.of(team.map(who => person(who))).intersection(remaining)
  expect sent.all(message => message.size <= limit)
  for somebody in remaining { expect sent.flatten().count(to => to == somebody) == 1 }
  expect members.size > limit or sent.count(message => message.any(to => members.has(to))) <= 1

  if blocked.has(sender) or invited.has(sender) or limit == 1 {
    expect sent == messages(plain)
    return
  }

  for message in sent {
    expect remaining.has(message[0])
    expect (message.last() == person(sender)) == (Set.of(message) != members)
  }
}
