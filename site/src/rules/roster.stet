// Looks people and teams up in a plan.
import email { Email }
import ./mailing { ListId }
import ./pasted { Pasted }
import ./plan { Plan }

pub const never_send_name = "Never send"

pub data AnyList { id: ListId, name: Str, pasted: read Pasted }

pub fn all_lists(plan: Plan) -> List<AnyList> {
  var lists = List<AnyList>()
  for step in plan.lists.steps {
    lists.push(AnyList { id: :step(step.id), name: step.name, pasted: step.pasted })
  }

  lists.push(AnyList { id: :never_send, name: never_send_name, pasted: plan.lists.never_send })
  for team in plan.lists.teams {
    lists.push(AnyList { id: :team(team.id), name: team.name, pasted: team.pasted })
  }

  lists
}

// Returns everyone on any list, by their corrected address, with the first name they were given.
pub fn directory(plan: Plan) -> Map<Email, Text> {
  var names = Map<Email, Text>()
  for list in all_lists(plan) {
    for typed, name in list.pasted.names {
      edit known = names.get_or_insert(plan.corrections.apply(typed), "")
      if known.is_empty() { known = copy name }
    }
  }

  names
}

// Returns the names of the lists that spell this address just so.
pub fn lists_with(plan: Plan, typed: Email) -> List<Text> {
  all_lists(plan).filter(list => list.pasted.names.has(typed)).map(list => Text(list.name))
}
