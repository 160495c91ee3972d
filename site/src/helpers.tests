import json
import test_tabs { BrowserTab, css, open_tab }
import ./rules/mailing { Mailing }
import ./rules/reminder { reminder }

// Turns "a b" into "a@x.io, b@x.io".
pub fn at_x(mailboxes: Str) -> Text {
  mailboxes.words().list().map(mailbox => "{mailbox}@x.io").join(", ")
}

pub fn open_with(mailing: Mailing) -> BrowserTab {
  tab = open_tab("/")
  tab.store(:local, "mailing", json.encode(mailing))
  tab.reload()
  tab
}

pub fn batch(tab: BrowserTab, number: Int) -> List<Text> {
  tab.texts(css(".batch:nth-child({number}) .person"))
}

pub fn headline(tab: BrowserTab) -> Text { tab.texts(css(".headline")).join("") }

pub const five_invited = `Ann Lee <ann@firm.com>; "Chan, Bo" <bo@firm.com>; José Núñez <jn@firm.com>; Jan van der Berg <jan@firm.com>; dee.park@firm.com`

pub const second_ann = `; "Lee, Ann (Legal)" <alee@firm.com>`

// Returns the part before the @ of each address in the batches, with a | between batches.
pub fn mailed(tab: BrowserTab) -> Text {
  batches = List.filled_by(tab.count(css(".batch")), at => {
    people = ".batch:nth-child({at + 1}) li"
    addresses = List.filled_by(tab.count(css(people)), place => {
      tab.attribute(css("{people}:nth-child({place + 1}) .person"), "data-tip") else ""
    })

    addresses.map(address => Text(address.cut('@').0)).join(" ")
  })

  batches.join(" | ")
}

pub const three_invited = "Ann Lee <ann@firm.com>; Bo Chan <bo@firm.com>; Cy Day <cy@firm.com>"
pub const two_anns = "Ann Lee <ann@firm.com>; Ann Lee <alee@firm.com>; Cy Day <cy@firm.com>"
pub const never_send_box = "People never to send to"

// Opens a mailing whose people all fit in one batch.
pub fn open_reminder(invited: Str, replied: Str = "", never_send: Str = "") -> BrowserTab {
  open_with(Mailing { ..reminder(invited, replied: replied, never_send: never_send), limit: 50 })
}

pub fn paste_at_end(tab: BrowserTab, box: Str, clip: Str) {
  tab.press_in(box, "ctrl+end")
  tab.paste(box, clip)
}

pub fn start_new_mailing(tab: BrowserTab) {
  tab.click("New mailing")
  tab.click("Clear the steps")
}

// Presses a batch's Copy button, and returns what's on the clipboard.
pub fn copy_of(tab: BrowserTab, number: Int) -> Text? {
  tab.click("Copy batch {number}")
  tab.copied()
}

// Leaves Review to see who's in the one batch, and comes back.
pub fn who_is_in(tab: BrowserTab) -> Text {
  tab.click(css("[role=tab]", showing: "Batches"))
  people = mailed(tab)
  tab.click(css("[role=tab]", showing: "Review"))
  people
}

// Returns the reason that the person is in or out, and the remarks under it.
pub fn explanation_of(tab: BrowserTab, query: Str) -> List<Text> {
  tab.type("Find a person", query)
  tab.press("enter")
  lines = tab.texts(css(".answer p, .remark"))
  tab.click("Close")
  lines
}
