import ./helpers { person }

fn corrected(corrections: Corrections) -> List<Email> {
  [1, 2, 3].map(number => corrections.apply(person(number)))
}

test "a correction changes one address, until it's withdrawn" {
  var corrections = Corrections()
  corrections.accept(person(1), person(2))
  expect corrected(corrections) == [2, 2, 3].map(person)
  corrections.withdraw(person(1))
  expect corrected(corrections) == [1, 2, 3].map(person)
}

test "a chain of corrections ends at one address, and can't go round in a circle" {
  var corrections = Corrections()
  corrections.accept(person(1), person(2))
  corrections.accept(person(2), person(3))
  expect corrected(corrections) == [3, 3, 3].map(person)
  corrections.accept(person(3), person(1))
  expect corrected(corrections) == [1, 1, 1].map(person)
}

test "a saved chain of corrections is refused" {
  expect json.try_decode<Corrections>(`{"fixes": {"a@x.io": "b@x.io"}}`) is not none
  expect json.try_decode<Corrections>(`{"fixes": {"a@x.io": "b@x.io", "b@x.io": "c@x.io"}}`) is none
}
