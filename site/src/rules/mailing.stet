// All that the user has entered. Lists are kept as they were pasted, and everything else is
// worked out from this.
import email { Email }
import json { Json }
import ./answers { is_about }
import ./corrections { Corrections }
import ./list_text { append_line, remove_address }
import ./names { Name }
import ./packing { Limit }
import ./parser { parse }
import ./pasted { LoneName }
import ./selection { Operation }
import ./specification { should_get_it, subtracts_exactly }

pub data StepDraft is Json {
  key id: Int,
  operation: Operation,
  name: Text = "",
  text: Text = "",
  // Whether "Subtract the copied" made it.
  is_from_copied: Bool = false,
}

pub data TeamDraft is Json { key id: Int, name: Text = "", text: Text = "" }

pub type ListId = step(Int) | never_send | team(Int)
pub ListId is Json

// What the user said in Review about a piece of a list. With no address, it was Ignore.
pub data SavedAnswer is Json { list: ListId, text: Text, address: Email? }

// An address that a name on the never-send list was keeping out when a new mailing began. Unlike an
// answer, it doesn't settle the name.
pub data KeptOut is Json { name: Text, address: Email }

pub data Mailing {
  steps: List<StepDraft> = [],
  never_send: Text = "",
  teams: List<TeamDraft> = [],
  limit: Limit = 50,
  // What's in "Send a copy to", as it was typed.
  copy_to: Text = "",
  corrections: Corrections = Corrections(),
  trusted_domains: Set<Text> = Set(),
  answers: List<SavedAnswer> = [],
  kept_out: Set<KeptOut> = Set(),
  is_example: Bool = false,
}

// Saved mailings have always called the answers "settled".
pub Mailing is Json { answers as "settled" }

pub fn Mailing.unused_id(self) -> Int {
  // An edit finds its list by id, so a repeated one would change the wrong list.
  claim every step in @steps { step.id < result }
  claim every team in @teams { team.id < result }

  ids = @steps.map(step => step.id) + @teams.map(team => team.id)
  (ids.max() else 0) + 1
}

fn Mailing.change_text(edit self, list: ListId, change: fn(edit Text)) {
  match list {
    :step(id) => for edit step in @steps {
      if step.id == id { change(edit step.text) }
    }
    :never_send => change(edit @never_send)
    :team(id) => for edit team in @teams {
      if team.id == id { change(edit team.text) }
    }
  }
}

pub fn Mailing.add_line(edit self, list: ListId, line: Str) {
  @change_text(list, text => append_line(edit text, line))
}

// Forgets the address that was given for a name, and takes it out of the list again.
pub fn Mailing.take_back(edit self, list: ListId, name: Name, lone: LoneName, address: Email) {
  @answers.retain(
    answer => not (answer.list == list
      and answer.address == address
      and is_about(answer, name, lone))
  )
  @change_text(list, text => remove_address(edit text, address))
}

// Adds the step that "Subtract the copied" makes. `copied` is their addresses, written as a list.
pub fn Mailing.subtract_copied(edit self, copied: Str) {
  // Whatever is fixed, now or later, it takes out all of those addresses.
  claim every corrections: Corrections {
    every address: Email {
      not (should_get_it(Mailing { ..self, corrections }, address)
        and parse(copied).addresses.has(address))
    }
  }

  // It takes out no other, given bare addresses. Names would change what other lists' names fit.
  claim not parse(copied).namings.is_empty() or every corrections: Corrections {
    every address: Email {
      should_get_it(Mailing { ..self, corrections }, address)
        == (should_get_it(Mailing { ..old self, corrections }, address)
          and not parse(copied).addresses.has(address))
    }
  }

  spec earlier = self
  @steps.push(StepDraft {
    id: @unused_id(),
    operation: :subtract,
    name: "Already sent",
    text: copied,
    is_from_copied: true,
  })

  prove every corrections: Corrections {
    every address: Email {
      (before, after) = (Mailing { ..earlier, corrections }, Mailing { ..self, corrections })
      if parse(copied).addresses.has(address) {
        not should_get_it(after, address)
      } else if parse(copied).namings.is_empty() {
        should_get_it(after, address) == should_get_it(before, address)
      }
    }
  } by {
    subtracts_exactly(
      Mailing { ..earlier, corrections },
      Mailing { ..self, corrections },
      @steps[earlier.steps.size],
      address,
    )
  }
}

// A later list may get the same id, so the answers about this one go with it.
pub fn Mailing.remove(edit self, list: ListId) {
  @steps.retain(step => list != :step(step.id))
  @teams.retain(team => list != :team(team.id))
  @answers.retain(answer => answer.list != list)
}
