// All that the user has entered. Lists are kept as they were pasted, and everything else is
// worked out from this.
import json { Json }
import ./corrections { Corrections }
import ./packing { Limit }
import ./selection { Operation }

pub data StepDraft is Json { key id: Int, operation: Operation, name: Text = "", text: Text = "" }

pub data TeamDraft is Json { key id: Int, name: Text = "", text: Text = "" }

pub data Mailing is Json {
  steps: List<StepDraft> = [],
  never_send: Text = "",
  teams: List<TeamDraft> = [],
  limit: Limit = 50,
  corrections: Corrections = Corrections(),
  trusted_domains: Set<Text> = Set(),
}

pub fn Mailing.unused_id(self) -> Int {
  ids = @steps.map(step => step.id) + @teams.map(team => team.id)
  (ids.max() else 0) + 1
}
