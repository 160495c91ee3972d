// Lists what the user should look at before sending.
import ./mailing { ListId, Settled }
import ./pasted { Problem }
import ./plan { Plan }
import ./roster { all_lists }

pub data Unread { list: ListId, list_name: Text, text: Text, problem: Problem }

// Returns each piece of a list that couldn't be read, unless the user has dealt with it.
pub fn find_unread(plan: Plan, settled: [Settled]) -> List<Unread> {
  var found = List<Unread>()
  for list in all_lists(plan) {
    var seen = Set<Text>()
    for piece in settled {
      // Pasting the list afresh loses an address that was given, and the question is open again.
      is_lost = piece.address is some(given) and not list.pasted.names.has(given)
      if piece.list == list.id and not is_lost { seen.add(piece.text) }
    }

    for leftover in list.pasted.leftovers {
      if not seen.add(leftover.text) { continue }
      found.push(Unread {
        list: list.id,
        list_name: list.name,
        text: leftover.text,
        problem: leftover.problem,
      })
    }
  }

  found
}
