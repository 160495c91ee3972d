import ./helpers { address }

// Gives each of these domains an address of its own.
fn guesses(domains: [Str], trusted: Set<Text> = Set()) -> List<Text> {
  addresses = List.filled_by(domains.size, at => address("p{at}@{domains[at]}"))
  find_typos(addresses, trusted).map(typo => "{typo.domain} > {typo.likely}")
}

expect distance("", "abc") == 3 and distance("kitten", "sitting") == 3
expect distance("gmail", "gmial") == 1 and distance("gmail", "gmail") == 0

test "a slip in a well-known domain is found with no other evidence" {
  expect guesses(["gmial.com", "hotmial.con", "yahoo.co"])
    == ["gmial.com > gmail.com", "hotmial.con > hotmail.com", "yahoo.co > yahoo.com"]
}

test "the nearest of several domains is the guess" {
  expect guesses(["protonmail.con", "protonmail.chh"])
    == ["protonmail.con > protonmail.com", "protonmail.chh > protonmail.ch"]
}

test "a company's usual spelling outvotes a rarer one" {
  expect guesses(["acme.org", "amce.org", "acme.org"]) == ["amce.org > acme.org"]
  expect guesses(["acme.org", "amce.org"]) == []
}

test "real providers, trusted domains and chance likenesses are left alone" {
  expect guesses(["gmail.com", "gmail.com", "ymail.com", "mail.com"]) == []
  expect guesses(["gmial.com"], trusted: Set.of([Text("gmial.com")])) == []
  expect guesses(["ibm.com", "ibm.com", "hbo.com"]) == []
}

test "a fix changes only the domain" {
  wrong = address("gmial.com+x@gmial.com")
  expect find_typos([wrong], Set())[0].fixes() == [(wrong, address("gmial.com+x@gmail.com"))]
}

type Letter = u8 where 'a' <= it <= 'f'

test "the quick comparison of letters rules out no pair that's near" (
  a: List<Letter>,
  b: List<Letter>,
) {
  [first, second] = [a, b].map(
    letters => Text("{letters.map(letter => Text("{Char(letter)}")).join("")}works.co.uk")
  ) else return
  expect is_near(Domain(first, 1), Domain(second, 2)) == (distance(first, second) <= 2)
}
