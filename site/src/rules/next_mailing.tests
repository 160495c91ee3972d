import ./helpers { Piece, text_of }
import ./mailing { ListId, TeamDraft }
import ./plain_lists { Entry, Mailbox, PlainList, fixes_for }
import ./plan { Plan }
import ./reminder { reminder }

test "a new mailing loses nobody on Never send, however the list ends" (pieces: List<Piece>) {
  invited = "Ann Lee <lee@x.io>; Ann Lee <bo@x.io>"
  mailing = reminder(invited, never_send: "Lee, Ann; {text_of(pieces)}")
  var expected = parse(mailing.never_send)
  for blocked in Plan.of(mailing).never_send { _ = expected.addresses.get_or_insert(blocked, "") }
  expect parse(next_mailing(mailing).never_send) == expected
}

test "a new mailing's lists keep those who were written or matched there, and gain nobody" (
  invited: List<Entry>,
  listed: List<Entry>,
) {
  longest = each(2, 4, 100)
  step = PlainList { id: :step(1), entries: invited.first_items(longest).list() }
  team = PlainList { id: :team(3), entries: listed.first_items(longest).list() }
  text = team.text()
  mailing = Mailing {
    ..reminder(step.text(), never_send: text),
    teams: [TeamDraft { id: 3, text }],
  }

  // With no answers saved, the addresses that were given are just addresses on the list.
  unanswered = team.entries.map(entry => if entry is :alone(called, form, _) {
    Entry.alone(called, form, :unanswered)
  } else {
    entry
  })

  plain = PlainList { ..team, entries: unanswered + team.given().map(typed => Entry.bare(typed)) }
  next = next_mailing(mailing)
  for (id, kept) in [(ListId.never_send, next.never_send), (team.id, next.teams[0].text)] {
    people = PlainList { ..plain, id }.people([step, team], [])
    expect Set.of(parse(kept).addresses.keys()) == Set.of(people)
    expect parse(kept).lone_names == parse(text).lone_names
    expect parse(kept).namings == parse(text).namings
  }
}

test "a new mailing lets in nobody whom Never send kept out, or would have kept out" (
  invitations: List<List<Entry>>,
  listed: List<Entry>,
  deleted: List<Entry>,
  fixed: List<Mailbox>,
) {
  longest = each(2, 4, 100)
  blocked = PlainList { id: :never_send, entries: listed.first_items(longest).list() }

  // An answer is still saved after its address has been deleted from the list.
  first = Mailing {
    ..reminder("", never_send: blocked.text()),
    answers: blocked.answers() + PlainList { id: :never_send, entries: deleted }.answers(),
    corrections: fixes_for(fixed),
  }

  var mailing = copy first, kept_out = Set<Email>()
  for entries in invitations.first_items(4) {
    invited = PlainList { id: :step(1), entries: entries.first_items(longest).list() }.text()
    mailing.steps[0].text = invited
    kept_out.add_all(Plan.of(Mailing { ..first, steps: mailing.steps }).never_send)
    expect Plan.of(mailing).never_send == kept_out

    // Nobody is written in a second time.
    mailing = next_mailing(mailing)
    expect Plan.of(mailing).never_send == kept_out
    expect parse(mailing.never_send).repeats == parse(first.never_send).repeats
  }
}
