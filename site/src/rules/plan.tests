import ./helpers { address }
import ./mailing { StepDraft, TeamDraft }

fn invite(invited: Str, replied: Str = "", never_send: Str = "") -> Mailing {
  Mailing {
    steps: [
      StepDraft { id: 1, operation: :add, text: invited },
      StepDraft { id: 2, operation: :subtract, text: replied },
    ],
    never_send,
  }
}

fn batches(mailing: Mailing) -> List<Text> {
  Plan.of(mailing).batches.map(batch => batch.map(member => Text("{member}")).join(" "))
}

fn with_typo_fixed(take mailing: Mailing) -> Mailing {
  mailing.corrections.accept(address("a@gmial.com"), address("a@gmail.com"))
  mailing
}

expect batches(Mailing {}) == []

test "lists match however their addresses are written" {
  mailing = invite("a@x.io, b@x.io, c@x.io", replied: "Al <A@X.io>", never_send: "'C@x.io'")
  expect batches(mailing) == ["b@x.io"]
}

test "a corrected address is merged with, and subtracted by, its right spelling" {
  expect batches(with_typo_fixed(invite("a@gmial.com a@gmail.com"))) == ["a@gmail.com"]
  expect batches(with_typo_fixed(invite("a@gmial.com", replied: "a@gmail.com"))) == []
  expect batches(with_typo_fixed(invite("a@gmail.com", replied: "a@gmial.com"))) == []
}

test "a correction can't get anyone past the never-send list" {
  mailing =
    invite(each("a@gmial.com", "a@gmail.com"), never_send: each("a@gmial.com", "a@gmail.com"))
  expect batches(with_typo_fixed(mailing)) == []
}

test "only the members who remain count toward a team's size" {
  var mailing = invite("a@x.io b@x.io c@x.io d@x.io", replied: "d@x.io")
  mailing.teams = [TeamDraft { id: 3, text: "b@x.io c@x.io d@x.io stranger@x.io" }]
  mailing.limit = 2
  expect batches(mailing) == ["b@x.io c@x.io", "a@x.io"]
}
