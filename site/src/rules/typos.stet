// Finds domains that look like slips for another. These are only suggestions, for the user to
// judge.
import email { Email }

// The most used come first, since the first of two equally good guesses wins. Some are here only
// because they'd otherwise look like typos, as ymail.com does.
const providers: List<Text> = provider_names.words().list().map(name => Text(name))

const provider_names = """
  gmail.com outlook.com hotmail.com yahoo.com icloud.com aol.com live.com msn.com me.com mac.com
  googlemail.com protonmail.com proton.me fastmail.com comcast.net verizon.net att.net mail.com
  email.com ymail.com gmx.com gmx.net gmx.de web.de hotmail.co.uk yahoo.co.uk live.co.uk
  hotmail.ca yahoo.ca live.ca hotmail.fr yahoo.fr hotmail.de yahoo.de outlook.de protonmail.ch
  """

pub data Typo { key domain: Text, likely: Text, addresses: List<Email> }

// `addresses` are from all the lists, so that the usual spelling of a domain can outvote a slip.
// Their order settles a tie.
pub fn find_typos(addresses: [Email], trusted: Set<Text>) -> List<Typo> {
  by_domain = addresses.group_by(address => address.domain)
  well_known = providers.map(name => Domain(name, 0))
  seen = by_domain.map((name, users) => Domain(name, users.size))
  commonest = seen.sorted_by(domain => -domain.uses)
  twins = find_twins(seen, by_domain)
  seen.filter_map(domain => {
    if trusted.has(domain.name) or providers.has(domain.name) { return none }
    outvoting = commonest[..commonest.partition_point(other => other.uses > domain.uses)]
    likely =
      closest(domain, well_known) else closest(domain, outvoting) else try twins.get(domain.name)
    Typo { domain: domain.name, likely, addresses: by_domain[domain.name] }
  })
}

// Returns each address along with its correction.
pub fn Typo.fixes(self) -> List<(Email, Email)> {
  @addresses.filter_map(wrong => (wrong, try Email.read("{wrong.local_part}@{@likely}")))
}

// `letters` has a bit for each letter in the name. A list can have a thousand domains, and
// comparing these rules out nearly every pair of them without working out its distance.
type Domain { name: Text, uses: Int, letters: u32 }

fn Domain.new(name: Str, uses: Int) -> Domain {
  var letters: u32 = 0
  for letter in name.bytes { letters |= u32(1) << (letter % 32) }
  Domain { name, uses, letters }
}

fn closest(domain: Domain, candidates: [Domain]) -> Text? {
  near = candidates.filter(candidate => is_near(domain, candidate))
  near.min_by(candidate => distance(domain.name, candidate.name))?.name
}

// Two domains are twins if either could be a slip for the other, they're used equally often, and
// they share a mailbox. Nobody can tell which is right, so this maps each to its first twin. That's
// always an earlier one, so that keeping a spelling can't bring up the opposite guess.
fn find_twins(seen: [Domain], by_domain: Map<Text, List<Email>>) -> Map<Text, Text> {
  var twins = Map<Text, Text>()

  // For each mailbox and number of uses, this has the positions of the domains so far that have
  // both.
  var met = Map<(Text, Int), List<Int>>()
  for at, domain in seen {
    var first = at
    for address in by_domain[domain.name] {
      edit earlier = met.get_or_insert((address.local_part, domain.uses), [])
      twin = earlier.first_where(other => are_near(domain, seen[other]))
      first = min(first, twin else at)
      earlier.push(at)
    }

    if first < at { twins[domain.name] = seen[first].name }
  }

  twins
}

// The longer name allows at least as many slips as the shorter.
fn are_near(a: Domain, b: Domain) -> Bool {
  if a.name.size <= b.name.size { is_near(a, b) } else { is_near(b, a) }
}

fn is_near(domain: Domain, candidate: Domain) -> Bool {
  // Short names are often two letters apart by chance, as ibm.com and hbo.com are.
  allowed = if candidate.name.size >= 11 { 2 } else { 1 }

  // One slip can lose a letter and gain another, and no more.
  if (domain.letters ^ candidate.letters).count_ones() > 2 * allowed { return false }
  is_within(domain.name, candidate.name, allowed)
}

// Whether `distance(a, b) <= slips`. This gives up early, as a list of info@ addresses has all of
// its domains compared with each other.
fn is_within(a: [u8], b: [u8], slips: Int) -> Bool {
  if (a.size - b.size).abs() > slips { return false }
  at = a.common_prefix(b).size
  if at == a.size or at == b.size { return true }
  if slips == 0 { return false }
  is_swap = a.get(at + 1) == b[at] and b.get(at + 1) == a[at]
  is_within(a[at + 1..], b[at + 1..], slips - 1)
    or is_within(a[at + 1..], b[at..], slips - 1)
    or is_within(a[at..], b[at + 1..], slips - 1)
    or (is_swap and is_within(a[at + 2..], b[at + 2..], slips - 1))
}

// Counts the letters that were added, dropped, changed, or swapped with a neighbor.
fn distance(a: [u8], b: [u8]) -> Int {
  // costs[i][j] is the distance between the first i letters of a and the first j of b.
  var costs = List.filled_by(a.size + 1, i => List.filled_by(b.size + 1, j => i + j))
  for i in 1..=a.size {
    for j in 1..=b.size {
      changed = costs[i - 1][j - 1] + Int(a[i - 1] != b[j - 1])
      costs[i][j] = min(changed, min(costs[i - 1][j], costs[i][j - 1]) + 1)
      if i > 1 and j > 1 and a[i - 1] == b[j - 2] and a[i - 2] == b[j - 1] {
        costs[i][j] = min(costs[i][j], costs[i - 2][j - 2] + 1)
      }
    }
  }

  costs[a.size][b.size]
}
