// The mailing that most tests start from, both of the rules and of the page.
import ./mailing { Mailing, StepDraft }

pub fn reminder(
  invited: Str,
  replied: Str = "",
  never_send: Str = "",
  copy_to: Str = "",
) -> Mailing {
  Mailing {
    steps: [
      StepDraft { id: 1, operation: :add, name: "Invited", text: invited },
      StepDraft { id: 2, operation: :subtract, name: "Replied", text: replied },
    ],
    never_send,
    copy_to,
    limit: 3,
  }
}
