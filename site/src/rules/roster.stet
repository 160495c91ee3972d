// Looks people and teams up in a plan.
import email { Email }
import text_search
import ./corrections { Corrections }
import ./mailing { ListId }
import ./matching { Lookup }
import ./parser { parse }
import ./pasted { Pasted }
import ./plan { Plan }

pub const never_send_name = "Never send"

pub data AnyList {
  id: ListId,
  name: Str,
  pasted: read Pasted,
  lookups: [Lookup],
  ignores_fixes: Bool = false,
}

// Returns the person that an address on the list stands for. Where fixes don't reach, a typo that's
// been fixed is nobody: it doesn't match the right address, and is never in a batch itself.
pub fn AnyList.person(self, typed: Email, corrections: Corrections) -> Email? {
  if @ignores_fixes and corrections.fixes.has(typed) { none } else { corrections.apply(typed) }
}

pub fn all_lists(plan: Plan) -> List<AnyList> {
  var lists = List<AnyList>()
  for step in plan.lists.steps {
    lists.push(AnyList {
      id: :step(step.id),
      name: step.name,
      pasted: step.pasted,
      lookups: step.lookups,
      ignores_fixes: step.ignores_fixes(),
    })
  }

  lists.push(AnyList {
    id: :never_send,
    name: never_send_name,
    pasted: plan.lists.never_send,
    lookups: plan.lists.never_send_lookups,
  })

  for team in plan.lists.teams {
    lists.push(AnyList {
      id: :team(team.id),
      name: team.name,
      pasted: team.pasted,
      lookups: team.lookups,
    })
  }

  lists
}

// Returns everyone on any list, by their corrected address, with the first name they were given.
pub fn directory(plan: Plan) -> Map<Email, Text> {
  var names = Map<Email, Text>()
  for list in all_lists(plan) {
    for typed, name in list.pasted.addresses {
      address = list.person(typed, plan.corrections) else continue
      edit known = names.get_or_insert(address, "")
      if known.is_empty() { known = copy name }
    }
  }

  // A name may have got its address from a typo on a list that fixes don't reach.
  for list in all_lists(plan) {
    for lookup in list.lookups {
      for address in lookup.fits {
        if not names.has(address) { names[address] = lookup.lone.text }
      }
    }
  }

  names
}

// Returns the names of the lists that have this spelling, a typo that's been corrected to it,
// or a name that stands for it.
pub fn lists_with(plan: Plan, address: Email) -> List<Text> {
  var spellings: List<Email> = [address]
  for wrong, right in plan.corrections.fixes {
    if right == address { spellings.push(wrong) }
  }

  lists = all_lists(plan).filter(
    list => spellings.any(
      typed => list.pasted.addresses.has(typed) and list.person(typed, plan.corrections) is not none
    ) or list.lookups.any(lookup => lookup.stands_for(list.id).has(address))
  )
  lists.map(list => Text(list.name))
}

// Returns the people whose address, or name on some list, has every word of the query. A whole
// address is found even if it's a typo that's been fixed. One that's on no list comes last, as it
// may be half typed.
pub fn search(plan: Plan, names: Map<Email, Text>, query: Str) -> List<Email> {
  if query.is_blank() { return [] }
  folded = text_search.fold(query).replace(",", " ")
  words = folded.words().list()
  spelled_out = parse(query).addresses.map((typed, _) => plan.corrections.apply(typed))
  var found = Set.of(spelled_out.filter(address => names.has(address)))
  for list in all_lists(plan) {
    for typed, name in list.pasted.addresses {
      address = list.person(typed, plan.corrections) else continue
      text = text_search.fold("{name} {address}")
      if words.all(word => text.contains(word)) { found.add(address) }
    }

    for lookup in list.lookups {
      text = text_search.fold(lookup.lone.text)
      if words.all(word => text.contains(word)) { found.extend(lookup.fits) }
    }
  }

  found.extend(spelled_out)
  found.into_list()
}
