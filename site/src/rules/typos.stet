// Finds domains that look like slips for another. These are only suggestions, for the user to
// judge.
import email { Email }

// The most used come first, since the first of two equally good guesses wins. Some are here only
// because they'd otherwise look like typos, as ymail.com does.
const providers: List<Text> = provider_names.words().list().map(name => Text(name))

const provider_names = """
  gmail.com outlook.com hotmail.com yahoo.com icloud.com aol.com live.com msn.com me.com mac.com
  googlemail.com protonmail.com proton.me fastmail.com comcast.net verizon.net att.net mail.com
  email.com ymail.com gmx.com gmx.net gmx.de web.de hotmail.co.uk yahoo.co.uk live.co.uk
  hotmail.ca yahoo.ca live.ca hotmail.fr yahoo.fr hotmail.de yahoo.de outlook.de protonmail.ch
  """

pub data Typo { key domain: Text, likely: Text, addresses: List<Email> }

// `addresses` are from all the lists, so that the usual spelling of a domain can outvote a slip.
pub fn find_typos(addresses: [Email], trusted: Set<Text>) -> List<Typo> {
  by_domain = addresses.group_by(address => address.domain)
  well_known = providers.map(name => Domain(name, 0))
  seen = by_domain.map((name, users) => Domain(name, users.size))
  commonest = seen.sorted_by(domain => -domain.uses)
  seen.filter_map(domain => {
    if trusted.has(domain.name) or providers.has(domain.name) { return none }
    outvoting = commonest[..commonest.partition_point(other => other.uses > domain.uses)]
    likely = closest(domain, well_known) else try closest(domain, outvoting)
    Typo { domain: domain.name, likely, addresses: by_domain[domain.name] }
  })
}

// Returns each address along with its correction.
pub fn Typo.fixes(self) -> List<(Email, Email)> {
  @addresses.filter_map(wrong => (wrong, try Email.read("{wrong.local_part}@{@likely}")))
}

// `letters` has a bit for each letter in the name. A list can have a thousand domains, and
// comparing these rules out nearly every pair of them without working out its distance.
type Domain { name: Text, uses: Int, letters: u32 }

fn Domain.new(name: Str, uses: Int) -> Domain {
  var letters: u32 = 0
  for letter in name.bytes { letters |= u32(1) << (letter % 32) }
  Domain { name, uses, letters }
}

fn closest(domain: Domain, candidates: [Domain]) -> Text? {
  near = candidates.filter(candidate => is_near(domain, candidate))
  near.min_by(candidate => distance(domain.name, candidate.name))?.name
}

fn is_near(domain: Domain, candidate: Domain) -> Bool {
  // Short names are often two letters apart by chance, as ibm.com and hbo.com are.
  allowed = if candidate.name.size >= 11 { 2 } else { 1 }

  // One slip can lose a letter and gain another, and no more.
  if (domain.letters ^ candidate.letters).count_ones() > 2 * allowed { return false }
  distance(domain.name, candidate.name) <= allowed
}

// Counts the letters that were added, dropped, changed, or swapped with a neighbor.
fn distance(a: [u8], b: [u8]) -> Int {
  // costs[i][j] is the distance between the first i letters of a and the first j of b.
  var costs = List.filled_by(a.size + 1, i => List.filled_by(b.size + 1, j => i + j))
  for i in 1..=a.size {
    for j in 1..=b.size {
      changed = costs[i - 1][j - 1] + Int(a[i - 1] != b[j - 1])
      costs[i][j] = min(changed, min(costs[i - 1][j], costs[i][j - 1]) + 1)
      if i > 1 and j > 1 and a[i - 1] == b[j - 2] and a[i - 2] == b[j - 1] {
        costs[i][j] = min(costs[i][j], costs[i - 2][j - 2] + 1)
      }
    }
  }

  costs[a.size][b.size]
}
