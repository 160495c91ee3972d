// Looks people and teams up in a plan.
import email { Email }
import text_search
import ./parser { parse }
import ./plan { Plan }

// Returns everyone on any list, by their corrected address, with the first name they were given.
pub fn directory(plan: Plan) -> Map<Email, Text> {
  var names = Map<Email, Text>()
  for list in plan.lists.all() {
    for typed, name in list.pasted.addresses {
      address = list.person(typed, plan.corrections) else continue
      edit known = names.get_or_insert(address, "")
      if known.is_empty() { known = copy name }
    }
  }

  // A name may have got its address from a typo on a list that fixes don't reach.
  for list in plan.lists.all() {
    for lookup in list.lookups {
      for address in lookup.fits {
        if not names.has(address) { names[address] = lookup.lone.text }
      }
    }
  }

  names
}

// Returns the names of the lists that have this spelling, a typo that's been corrected to it,
// or a name that stands for it.
pub fn lists_with(plan: Plan, address: Email) -> List<Text> {
  var spellings: List<Email> = [address]
  for wrong, right in plan.corrections.fixes {
    if right == address { spellings.push(wrong) }
  }

  lists = plan.lists.all().filter(
    list => spellings.any(
      typed => list.pasted.addresses.has(typed) and list.person(typed, plan.corrections) is not none
    ) or list.lookups.any(lookup => lookup.stands_for(list.id).has(address))
  )
  lists.map(list => list.name)
}

// Returns the people whose address, or name on some list, has every word of the query. A whole
// address is found even if it's a typo that's been fixed. One that's on no list comes last, as it
// may be half typed.
pub fn search(plan: Plan, names: Map<Email, Text>, query: Str) -> List<Email> {
  if query.is_blank() { return [] }
  folded = text_search.fold(query).replace(",", " ")
  words = folded.words().list()
  spelled_out = parse(query).addresses.map((typed, _) => plan.corrections.apply(typed))
  var found = Set.of(spelled_out.filter(address => names.has(address)))
  for list in plan.lists.all() {
    for typed, name in list.pasted.addresses {
      address = list.person(typed, plan.corrections) else continue
      text = text_search.fold("{name} {address}")
      if words.all(word => text.contains(word)) { found.add(address) }
    }

    for lookup in list.lookups {
      text = text_search.fold(lookup.lone.text)
      if words.all(word => text.contains(word)) { found.extend(lookup.fits) }
    }
  }

  found.extend(spelled_out)
  found.into_list()
}
