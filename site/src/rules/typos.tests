import ./helpers { address }

// Gives each of these domains an address of its own.
fn guesses(domains: [Str], trusted: Set<Text> = Set()) -> List<Text> {
  addresses = List.filled_by(domains.size, at => address("p{at}@{domains[at]}"))
  find_typos(addresses, trusted).map(typo => "{typo.domain} > {typo.likely}")
}

expect distance("", "abc") == 3 and distance("kitten", "sitting") == 3
expect distance("gmail", "gmial") == 1 and distance("gmail", "gmail") == 0

test "a slip in a well-known domain is found with no other evidence" {
  expect guesses(["gmial.com", "hotmial.con", "yahoo.co"])
    == ["gmial.com > gmail.com", "hotmial.con > hotmail.com", "yahoo.co > yahoo.com"]
}

test "the nearest of several domains is the guess" {
  expect guesses(["protonmail.con", "protonmail.chh"])
    == ["protonmail.con > protonmail.com", "protonmail.chh > protonmail.ch"]
}

test "a company's usual spelling outvotes a rarer one" {
  expect guesses(["acme.org", "amce.org", "acme.org"]) == ["amce.org > acme.org"]
  expect guesses(["acme.org", "amce.org"]) == []
}

test "real providers, trusted domains and chance likenesses are left alone" {
  expect guesses(["gmail.com", "gmail.com", "ymail.com", "mail.com"]) == []
  expect guesses(["gmial.com"], trusted: Set.of([Text("gmial.com")])) == []
  expect guesses(["ibm.com", "ibm.com", "hbo.com"]) == []
}

test "a real domain that's near a well-known one is questioned until it's kept" {
  expect guesses(["ge.com", "ge.com", "ge.com"]) == ["ge.com > me.com"]
  expect guesses(["ge.com"], trusted: Set.of([Text("ge.com")])) == []
}

test "a fix changes only the domain" {
  wrong = address("gmial.com+x@gmial.com")
  expect find_typos([wrong], Set())[0].fixes() == [(wrong, address("gmial.com+x@gmail.com"))]
}

type Letter = u8 where 'a' <= it <= 'f'

test "the quick comparison of letters rules out no pair that's near" (
  a: List<Letter>,
  b: List<Letter>,
) {
  [first, second] = [a, b].map(
    letters => Text("{letters.map(letter => Text("{Char(letter)}")).join("")}works.co.uk")
  ) else return
  expect is_near(Domain(first, 1), Domain(second, 2)) == (distance(first, second) <= 2)
}

type Slips = Int where 0 <= it <= 3

test "giving up early agrees with the whole distance" (a: List<Bool>, b: List<Bool>, slips: Slips) {
  // With only two letters, most pairs are a few slips apart, and many of those are swaps.
  (first, second) = (a.map(bit => u8(Int(bit))), b.map(bit => u8(Int(bit))))
  expect is_within(first, second, slips) == (distance(first, second) <= slips)
}

// Among these are chains of slips, providers, and a pair that's a slip in one direction only.
table Spelling | text: Str {
  usual        | "quillworks.com"
  dropped      | "quilworks.com"
  further      | "qilwork.com"
  short        | "qilwork.co"
  shortest     | "qilwor.co"
  provider     | "gmail.com"
  rival        | "ymail.com"
  swapped      | "gmial.com"
}

type Mailbox = pat | sam | bo

fn addresses_of(entries: [(Mailbox, Spelling)]) -> List<Email> {
  Set.of(entries.map(((mailbox, domain)) => address("{mailbox.name}@{domain.text}"))).into_list()
}

fn is_slip(wrong: Str, right: Str) -> Bool {
  distance(wrong, right) <= if right.size >= 11 { 2 } else { 1 }
}

fn count_at(addresses: [Email], domain: Str) -> Int {
  addresses.count(email => email.domain == domain)
}

// README.md's rule, worked out the slow way.
fn plain_guess(addresses: [Email], domain: Str) -> Text? {
  if providers.has(domain) { return none }
  domains = addresses.map(email => email.domain)
  uses = count_at(addresses, domain)
  commoner = domains.filter(other => count_at(addresses, other) > uses)
  for candidates in [providers, commoner.sorted_by(other => -count_at(addresses, other))] {
    near = candidates.filter(other => is_slip(domain, other))
    if not near.is_empty() { return near.min_by(other => distance(domain, other)) }
  }

  domains[..try domains.find(domain)].first_where(other => {
    shares_mailbox = addresses.any(
      email => email.domain == domain and addresses.has(address("{email.local_part}@{other}"))
    )
    count_at(addresses, other) == uses
      and shares_mailbox
      and (is_slip(domain, other) or is_slip(other, domain))
  })
}

test "the guesses agree with a plain version, and keeping a domain ends just its own question" (
  entries: List<(Mailbox, Spelling)>,
  kept: List<Spelling>,
) {
  addresses = addresses_of(entries)
  trusted = Set.of(kept.map(domain => Text(domain.text)))
  doubted = Set.of(addresses.map(email => email.domain)).difference(trusted)
  expect find_typos(addresses, trusted).map(typo => (typo.domain, typo.likely))
    == doubted.filter_map(domain => (domain, try plain_guess(addresses, domain)))
}

test "one mailbox at two near spellings of a company's domain never goes unquestioned" (
  others: List<(Mailbox, Spelling)>,
) {
  (one, other) = each(
    (Spelling.usual, Spelling.dropped),
    (Spelling.dropped, Spelling.usual),
    (Spelling.short, Spelling.shortest),
  )
  addresses = addresses_of(others + [(Mailbox.pat, one), (Mailbox.pat, other)])
  expect find_typos(addresses, Set())
    .any(typo => typo.domain == one.text or typo.domain == other.text)
}
