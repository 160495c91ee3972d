import ./helpers { address }
import ./mailing { Mailing, StepDraft, TeamDraft }
import ./next_mailing { next_mailing }
import ./parser { parse }
import ./plan { Plan }
import ./reminder { reminder }
import ./roster
import ./selection { Operation }

// Plain versions of what's on a list. There are few of each, so that they often meet.
type Person = ann | bo | cher
type Note = plain | sales | legal
type Form = given_first | family_first | shouted | in_a_row
type Mailbox = Int where 0 <= it < 4

data Called { person: Person, note: Note }
data Typed { mailbox: Mailbox, is_mistyped: Bool }
type Answer = unanswered | ignored | gave(Typed)
type Entry = bare(Typed) | named(Called, Form, Typed) | alone(Called, Form, Answer)
data PlainList { id: ListId, entries: List<Entry>, is_exact: Bool = false }

table written(person: Person, form: Form) -> Str {
  :ann  | :given_first  => "Ann Lee"
  :ann  | :family_first => "Lee, Ann"
  :ann  | :shouted      => "ÁNN  LEE."
  :ann  | :in_a_row     => "Ann\tLee"
  :bo   | :given_first  => "Bo Chan"
  :bo   | :family_first => "\"Chan, Bo\""
  :bo   | :shouted      => "'BO CHAN'"
  :bo   | :in_a_row     => "Bo Chan"
  :cher | _             => "Cher"
}

fn Called.text(self, form: Form) -> Text {
  note = if @note == :plain { "" } else { " ({@note.name})" }
  "{written(@person, form)}{note}"
}

fn Called.is_like(self, other: Called) -> Bool {
  @person == other.person
    and @person != :cher
    and (@note == other.note or [@note, other.note].has(:plain))
}

fn Typed.email(self) -> Email {
  address("m{@mailbox}@{if @is_mistyped { "frim" } else { "firm" }}.example")
}

fn Typed.meant(self, fixed: [Mailbox]) -> Email {
  Typed { ..self, is_mistyped: @is_mistyped and not fixed.has(@mailbox) }.email()
}

fn PlainList.given(self) -> List<Typed> {
  @entries.filter_map(entry => if entry is :alone(_, _, :gave(typed)) { some(typed) } else { none })
}

fn PlainList.text(self) -> Text {
  lines = @entries.map(entry => match entry {
    :bare(typed) => Text("{typed.email()}")
    :named(called, :in_a_row, typed) => "{called.text(:in_a_row)}\t{typed.email()}\tLondon"
    :named(called, form, typed) => "{called.text(form)} <{typed.email()}>"
    :alone(called, :in_a_row, _) if called.person != :cher => "{called.text(:in_a_row)}\tNone"
    :alone(called, form, _) => called.text(form)
  })

  (lines + @given().map(typed => Text("{typed.email()}"))).join("\n")
}

fn PlainList.answers(self) -> List<SavedAnswer> {
  @entries.filter_map(entry => {
    :alone(called, _, answer) = entry else return none
    if answer == :unanswered { return none }
    given = if answer is :gave(typed) { some(typed.email()) } else { none }
    SavedAnswer { list: @id, text: called.text(:given_first), address: given }
  })
}

fn fixes_for(fixed: [Mailbox]) -> Corrections {
  var corrections = Corrections()
  for mailbox in fixed {
    corrections.accept(
      Typed { mailbox, is_mistyped: true }.email(),
      Typed { mailbox, is_mistyped: false }.email(),
    )
  }

  corrections
}

// Says who's on a list, in order, straight from README.md's rules for names.
fn PlainList.people(self, all: [PlainList], fixed: [Mailbox]) -> List<Email> {
  var people = List<Email>()
  for entry in @entries + @given().map(typed => Entry.bare(typed)) {
    match entry {
      :bare(typed) | :named(_, _, typed) =>
        people.push(if @is_exact { typed.email() } else { typed.meant(fixed) })
      :alone(called, _, _) => {
        is_settled = @entries.any(other => other is :alone(same, _, :gave(_)) and same == called)
        if @is_exact or is_settled { continue }
        var fitting = Set<Email>()
        for other in all.flat_map(list => list.entries) {
          if other is :named(known, _, typed) and called.is_like(known) {
            fitting.add(typed.meant(fixed))
          }
        }

        if fitting.size == 1 or @id == :never_send { people.extend(fitting.keys()) }
      }
    }
  }

  people
}

test "the batches, totals, teams and Everyone agree with plain lists of names" (
  invited: List<Entry>,
  later_steps: List<(Operation, Bool, List<Entry>)>,
  blocked: List<Entry>,
  team: List<Entry>,
  fixed: List<Mailbox>,
) {
  // In long lists, every name would fit several addresses.
  longest = each(2, 4, 100)
  steps = [(Operation.add, false, invited)] + later_steps.first_items(longest).list()
  var all = List.filled_by(steps.size, id => PlainList {
    id: :step(id),
    entries: steps[id].2,
    is_exact: steps[id].0 == :subtract and steps[id].1,
  })

  all.push(PlainList { id: :never_send, entries: blocked })
  all.push(PlainList { id: :team(-1), entries: team })
  for edit list in all { list.entries.truncate(min(longest, list.entries.size)) }
  (never_send, members) = (all[steps.size], all[steps.size + 1])

  var mailing = Mailing {
    never_send: never_send.text(),
    teams: [TeamDraft { id: -1, text: members.text() }],
  }

  for id, (operation, is_from_copied, _) in steps {
    mailing.steps.push(StepDraft { id, operation, is_from_copied, text: all[id].text() })
  }

  mailing.corrections = fixes_for(fixed)
  for list in all { mailing.answers.extend(list.answers()) }

  var model = List<Email>(), totals = List<Int>()
  for id, (operation, _, _) in steps {
    listed = all[id].people(all, fixed)
    match operation {
      :add => for somebody in listed {
        if not model.has(somebody) { model.push(somebody) }
      }
      :subtract => model.retain(somebody => not listed.has(somebody))
      :intersect => model.retain(somebody => listed.has(somebody))
    }

    totals.push(model.size)
  }

  model.retain(somebody => not never_send.people(all, fixed).has(somebody))
  plan = Plan.of(mailing)
  expect plan.remaining.keys() == model and plan.totals == totals
  expect Set.of(plan.batches.flat_map(batch => batch)) == Set.of(model)
  expect plan.teams == [Set.of(members.people(all, fixed)).intersection(Set.of(model))]
  everyone = roster.directory(plan)
  expect model.all(somebody => everyone.has(somebody))
}

fn remaining(mailing: Mailing) -> Text {
  Plan.of(mailing).remaining.map(member => Text(member.local_part)).join(" ")
}

test "a name is added at its own place in the list" {
  var mailing = reminder("a@x.io; Bo Chan; c@x.io; Di Ng")
  mailing.teams = [TeamDraft { id: 3, text: "Di Ng <d@x.io>, Bo Chan <b@x.io>" }]
  expect remaining(mailing) == "a b c d"
}

test "an answer that was saved before notes and rows were read still settles its name" {
  (text, former) = each(
    ("Ann Lee (Sales)", "Ann Lee Sales"),
    ("Ann Lee\tRequired Attendee\tNone", "Ann Lee Required Attendee None"),
  )
  var mailing = reminder("Ann Lee <a@x.io>, b@x.io", never_send: "{text}\nb@x.io")
  expect remaining(mailing) == ""
  mailing.answers = [SavedAnswer { list: :never_send, text: former, address: address("b@x.io") }]
  expect remaining(mailing) == "a"
}

test "someone who's only known by a fixed typo among the copied can be matched, and is listed" {
  var mailing = reminder("Ann Lee")
  mailing.subtract_copied("Ann Lee <ann@gmial.com>")
  mailing.corrections.accept(address("ann@gmial.com"), address("ann@gmail.com"))
  plan = Plan.of(mailing)
  everyone = roster.directory(plan)
  expect plan.batches == [[address("ann@gmail.com")]] and everyone.keys() == plan.batches[0]
  expect roster.lists_with(plan, address("ann@gmail.com")) == ["Invited"]
  expect roster.search(plan, everyone, "lee") == plan.batches[0]
}

test "a new mailing's lists keep those who were written or matched there, and gain nobody" (
  invited: List<Entry>,
  listed: List<Entry>,
) {
  longest = each(2, 4, 100)
  step = PlainList { id: :step(1), entries: invited.first_items(longest).list() }
  team = PlainList { id: :team(3), entries: listed.first_items(longest).list() }
  text = team.text()
  mailing = Mailing {
    ..reminder(step.text(), never_send: text),
    teams: [TeamDraft { id: 3, text }],
  }

  // With no answers saved, the addresses that were given are just addresses on the list.
  unanswered = team.entries.map(entry => if entry is :alone(called, form, _) {
    Entry.alone(called, form, :unanswered)
  } else {
    entry
  })

  plain = PlainList { ..team, entries: unanswered + team.given().map(typed => Entry.bare(typed)) }
  next = next_mailing(mailing)
  for (id, kept) in [(ListId.never_send, next.never_send), (team.id, next.teams[0].text)] {
    people = PlainList { ..plain, id }.people([step, team], [])
    expect Set.of(parse(kept).addresses.keys()) == Set.of(people)
    expect parse(kept).lone_names == parse(text).lone_names
    expect parse(kept).namings == parse(text).namings
  }
}

test "a new mailing lets in nobody whom Never send kept out, or would have kept out" (
  invitations: List<List<Entry>>,
  listed: List<Entry>,
  deleted: List<Entry>,
  fixed: List<Mailbox>,
) {
  longest = each(2, 4, 100)
  blocked = PlainList { id: :never_send, entries: listed.first_items(longest).list() }

  // An answer is still saved after its address has been deleted from the list.
  first = Mailing {
    ..reminder("", never_send: blocked.text()),
    answers: blocked.answers() + PlainList { id: :never_send, entries: deleted }.answers(),
    corrections: fixes_for(fixed),
  }

  var mailing = copy first, kept_out = Set<Email>()
  for entries in invitations.first_items(4) {
    invited = PlainList { id: :step(1), entries: entries.first_items(longest).list() }.text()
    mailing.steps[0].text = invited
    kept_out.add_all(Plan.of(Mailing { ..first, steps: mailing.steps }).never_send)
    expect Plan.of(mailing).never_send == kept_out

    // Nobody is written in a second time.
    mailing = next_mailing(mailing)
    expect Plan.of(mailing).never_send == kept_out
    expect parse(mailing.never_send).repeats == parse(first.never_send).repeats
  }
}
