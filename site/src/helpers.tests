import json
import test_tabs { BrowserTab, css, open_tab }
import ./rules/mailing { Mailing, StepDraft }

// Turns "a b" into "a@x.io, b@x.io".
pub fn at_x(mailboxes: Str) -> Text {
  mailboxes.words().list().map(mailbox => "{mailbox}@x.io").join(", ")
}

pub fn reminder(invited: Str, replied: Str = "") -> Mailing {
  Mailing {
    steps: [
      StepDraft { id: 1, operation: :add, name: "Invited", text: invited },
      StepDraft { id: 2, operation: :subtract, name: "Replied", text: replied },
    ],
    limit: 3,
  }
}

pub fn open_with(mailing: Mailing) -> BrowserTab {
  tab = open_tab("/")
  tab.store(:local, "mailing", json.encode(mailing))
  tab.reload()
  tab
}

pub fn batch(tab: BrowserTab, number: Int) -> List<Text> {
  tab.texts(css(".batch:nth-child({number}) .person"))
}

pub fn headline(tab: BrowserTab) -> Text { tab.texts(css(".headline")).join("") }
