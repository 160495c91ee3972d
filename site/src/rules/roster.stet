// Looks people and teams up in a plan.
import email { Email }
import ./pasted { Pasted }
import ./plan { Plan }

pub const never_send_name = "Never send"

// Returns every list with its name.
pub fn all_lists(plan: Plan) -> List<(Str, read Pasted)> {
  var lists = List<(Str, read Pasted)>()
  for step in plan.lists.steps { lists.push((step.name, step.pasted)) }
  lists.push((never_send_name, plan.lists.never_send))
  for team in plan.lists.teams { lists.push((team.name, team.pasted)) }
  lists
}

// Returns everyone on any list, by their corrected address, with the first name they were given.
pub fn directory(plan: Plan) -> Map<Email, Text> {
  var names = Map<Email, Text>()
  for (_, pasted) in all_lists(plan) {
    for typed, name in pasted.names {
      edit known = names.get_or_insert(plan.corrections.apply(typed), "")
      if known.is_empty() { known = copy name }
    }
  }

  names
}
