import ./helpers { Somebody, address, people, person }
import ./mailing { StepDraft, TeamDraft }
import ./output { Style }
import ./reminder { reminder }
import ./selection { Operation }

fn batches(mailing: Mailing) -> List<Text> {
  Plan.of(mailing).batches.map(batch => batch.map(member => Text("{member}")).join(" "))
}

fn with_typo_fixed(take mailing: Mailing) -> Mailing {
  mailing.corrections.accept(address("a@gmial.com"), address("a@gmail.com"))
  mailing
}

expect batches(Mailing {}) == []

test "lists match however their addresses are written" {
  mailing = reminder("a@x.io, b@x.io, c@x.io", replied: "Al <A@X.io>", never_send: "'C@x.io'")
  expect batches(mailing) == ["b@x.io"]
}

test "a corrected address is merged with, and subtracted by, its right spelling" {
  expect batches(with_typo_fixed(reminder("a@gmial.com a@gmail.com"))) == ["a@gmail.com"]
  expect batches(with_typo_fixed(reminder("a@gmial.com", replied: "a@gmail.com"))) == []
  expect batches(with_typo_fixed(reminder("a@gmail.com", replied: "a@gmial.com"))) == []
}

test "a correction can't get anyone past the never-send list" {
  mailing =
    reminder(each("a@gmial.com", "a@gmail.com"), never_send: each("a@gmial.com", "a@gmail.com"))
  expect batches(with_typo_fixed(mailing)) == []
}

test "only the members who remain count toward a team's size" {
  var mailing = reminder("a@x.io b@x.io c@x.io d@x.io", replied: "d@x.io")
  mailing.teams = [TeamDraft { id: 3, text: "b@x.io c@x.io d@x.io stranger@x.io" }]
  mailing.limit = 2
  expect batches(mailing) == ["b@x.io c@x.io", "a@x.io"]
}

// How somebody was written on a list. Each has one typo, which may or may not have been fixed.
data Entry { who: Somebody, is_mistyped: Bool }

fn mistyped(who: Int) -> Email { address("p{who}@frim.example") }

fn Entry.typed(self) -> Email {
  if @is_mistyped { mistyped(@who) } else { person(@who) }
}

fn as_text(entries: [Entry]) -> Text {
  entries.map(entry => Text("\"Lee, No. {entry.who}\" <{entry.typed()}>")).join("; ")
}

fn meant(entries: [Entry], fixed: [Somebody]) -> List<Email> {
  entries.map(entry => if fixed.has(entry.who) { person(entry.who) } else { entry.typed() })
}

// The claims take the parser's word for who's on a list. This starts from the people themselves.
test "the batches and the running totals agree with plain lists" (
  invited: List<Entry>,
  later_steps: List<(Operation, Bool, List<Entry>)>,
  blocked: List<Entry>,
  fixed: List<Somebody>,
) {
  var mailing = Mailing { never_send: as_text(blocked), limit: 3 }
  for who in fixed { mailing.corrections.accept(mistyped(who), person(who)) }

  var model = List<Email>(), totals = List<Int>()
  for id, (operation, is_from_copied, entries) in [(Operation.add, false, invited)] + later_steps {
    mailing.steps.push(StepDraft { id, operation, text: as_text(entries), is_from_copied })
    is_exact = is_from_copied and operation == :subtract
    listed = if is_exact { entries.map(entry => entry.typed()) } else { meant(entries, fixed) }
    match operation {
      :add => for somebody in listed {
        if not model.has(somebody) { model.push(somebody) }
      }
      :subtract => model.retain(somebody => not listed.has(somebody))
      :intersect => model.retain(somebody => listed.has(somebody))
    }

    totals.push(model.size)
  }

  model.retain(somebody => not meant(blocked, fixed).has(somebody))
  plan = Plan.of(mailing)
  expect plan.batches == model.chunks(3).list().map(batch => batch.list())
  expect plan.totals == totals
}

test "subtracting the copied takes out just them, whatever is fixed before or afterward" (
  invited: List<Somebody>,
  fixed_before: List<(Somebody, Somebody)>,
  picked: List<Somebody>,
  fixed_after: List<(Somebody, Somebody)>,
) {
  var whole = reminder(invited.map(who => Text("{person(who)}")).join(", "))
  for (wrong, right) in fixed_before { whole.corrections.accept(person(wrong), person(right)) }
  copied = Plan.of(whole).remaining.intersection(people(picked))
  var rest = copy whole
  rest.subtract_copied(output.write(copied.keys(), Map(), Style { separator: :line }))

  for (wrong, right) in fixed_after { whole.corrections.accept(person(wrong), person(right)) }
  rest.corrections = whole.corrections
  expect Plan.of(rest).remaining == Plan.of(whole).remaining.difference(copied)
}
