// "Send a copy to", as the page shows it.
import test_tabs { BrowserTab, css, open_tab, wait }
import ./helpers { copy_of, headline, mailed, never_send_box, open_with, start_new_mailing }
import ./rules/mailing { Mailing, TeamDraft }
import ./rules/reminder { reminder }

with test_tabs

const field = "Send a copy to"
const invited = "Ann Lee <ann@firm.com>; bo@firm.com; cy@firm.com"
const three_more = "dee@firm.com; eve@firm.com; fay@firm.com"

fn open_with_copy(people: Str = invited, teams: List<TeamDraft> = []) -> BrowserTab {
  tab = open_with(Mailing { ..reminder(people), teams, limit: 10 })
  tab.type(field, "pat@firm.com")
  tab
}

fn cautions(tab: BrowserTab) -> List<Text> { tab.texts(css(".caution")) }

test "the copy is shown, copied and counted in the message, but isn't one of the people" {
  tab = open_with_copy()
  expect headline(tab) == "3 people in 1 batch" and tab.is_visible("Everyone 3")
  expect tab.texts(css(".step .tally"))[0] == "+3 → 3 in"
  expect mailed(tab) == "ann bo cy" and tab.texts(css(".own-copy")) == ["Copy to pat@firm.com"]
  expect tab.texts(css(".fill")) == ["4 of 10"] and cautions(tab) == []
  expect copy_of(tab, 1) == "ann@firm.com; bo@firm.com; cy@firm.com; pat@firm.com"
  expect tab.is_visible("Copied batch 1 (4 addresses).") and tab.is_visible("3 of 3 copied.")
  expect tab.count(css(".postmark")) == 1
}

test "each batch has the copy, and copying one leaves the other unmarked" {
  teams = [
    TeamDraft { id: 3, text: "ann@firm.com; bo@firm.com; cy@firm.com" },
    TeamDraft { id: 4, text: three_more },
  ]
  tab = open_with_copy(people: "{invited}; {three_more}", teams: teams)
  tab.type("Batch size", "5")
  expect copy_of(tab, 2) == "ann@firm.com; bo@firm.com; cy@firm.com; pat@firm.com"
  expect tab.texts(css(".batch:has(.postmark) h3")) == ["Batch 2"]
  expect tab.count(css(".notice")) == 0 and cautions(tab) == []
  expect copy_of(tab, 1) == "dee@firm.com; eve@firm.com; fay@firm.com; pat@firm.com"
}

test "the copy follows the separator, and has no name even if a list gives it one" {
  tab = open_with_copy()
  tab.type("People in Replied", each("", "Pat Ng <pat@firm.com>"))
  tab.type(field, " PAT@Firm.com ")
  tab.type("Separate with", "Commas (Gmail, Apple Mail)")
  tab.click("Copy names too")
  expect copy_of(tab, 1) == `"Ann Lee" <ann@firm.com>, bo@firm.com, cy@firm.com, pat@firm.com`
}

test "anything but one address adds no copy, and only a blank field doesn't complain" {
  typed = each("pat@", "pat@firm.com; sam@firm.com", "")
  tab = open_with_copy()
  tab.type(field, typed)
  complaint = "“Send a copy to” needs one address, such as name@company.com. No copy is added."
  expect cautions(tab) == if typed.is_empty() { [] } else { [complaint] }
  expect copy_of(tab, 1) == "ann@firm.com; bo@firm.com; cy@firm.com"
  expect tab.count(css(".own-copy")) == 0 and tab.is_visible("Copied batch 1 (3 addresses).")
}

test "subtracting the copied doesn't write the copy, which stays on the batch that's left" {
  tab = open_with_copy()
  tab.click("Copy batch 1")
  tab.type("People in Invited", "{invited}; dee@firm.com")
  tab.click("Subtract the 3 copied")
  expect tab.value("People in Already sent") == "ann@firm.com\nbo@firm.com\ncy@firm.com"
  expect headline(tab) == "1 person in 1 batch" and copy_of(tab, 1) == "dee@firm.com; pat@firm.com"
}

test "the field is saved, is kept by a new mailing, makes no batch, and can be undone" {
  tab = open_with_copy()
  tab.reload()
  start_new_mailing(tab)
  expect tab.value(field) == "pat@firm.com" and tab.count(css(".batch")) == 0
  tab.type("People in Invited", "dee@firm.com")
  expect copy_of(tab, 1) == "dee@firm.com; pat@firm.com"
  tab.type(field, "")
  expect copy_of(tab, 1) == "dee@firm.com"
  tab.click("Undo")
  expect tab.value(field) == "pat@firm.com" and copy_of(tab, 1) == "dee@firm.com; pat@firm.com"
}

test "a burst of typing in the field is undone at once" {
  tab = open_with_copy()
  wait(3s)
  for typed in ["s", "sam@", "sam@firm.com"] { tab.type(field, typed) }
  tab.click("Undo")
  expect tab.value(field) == "pat@firm.com"
}

test "the field starts blank, and clearing the example keeps what was typed there" {
  tab = open_tab("/")
  expect tab.value(field) == ""
  tab.type(field, "pat@firm.com")
  tab.click("Start with my own lists")
  expect tab.value(field) == "pat@firm.com" and tab.is_visible("Everyone 0")
}

test "Review doesn't question the copy" {
  tab = open_with_copy()
  tab.type(field, each("pat@gmial.com", "ann@frim.com"))
  expect tab.is_visible("Review 0") and tab.count(css(".own-copy")) == 1
}

test "adding a copy halfway through sending warns that the batches have changed" {
  tab = open_with(reminder("{invited}; {three_more}"))
  tab.click("Copy batch 1")
  tab.type(field, "pat@firm.com")
  expect mailed(tab) == "ann bo | cy dee | eve fay" and tab.is_visible("Subtract the 3 copied")
}

test "a team that fills a batch stays whole, and only that batch says it has no copy" {
  teams = [TeamDraft { id: 3, text: "ann@firm.com; bo@firm.com; cy@firm.com" }]
  tab = open_with_copy(people: "{invited}; {three_more}", teams: teams)
  tab.type("Batch size", "3")
  expect tab.texts(css(".fill")) == ["3 of 3", "3 of 3", "2 of 3"]
  expect tab.texts(css(".own-copy")) == [
    "No room for a copy to pat@firm.com without splitting a team. Raise the batch size to fit it in.",
    "Copy to pat@firm.com",
    "Copy to pat@firm.com",
  ]
  expect copy_of(tab, 1) == "ann@firm.com; bo@firm.com; cy@firm.com"
  expect tab.is_visible("Copied batch 1 (3 addresses).")
  expect copy_of(tab, 2) == "dee@firm.com; eve@firm.com; pat@firm.com"
  tab.type("Batch size", "4")
  expect tab.texts(css(".own-copy")) == ["Copy to pat@firm.com", "Copy to pat@firm.com"]
  expect cautions(tab) == ["You’ve already copied 2 of these."]
  expect copy_of(tab, 1) == "ann@firm.com; bo@firm.com; cy@firm.com; pat@firm.com"
}

test "the field says that a batch size of 1 has no room for the copy" {
  tab = open_with_copy()
  tab.type("Batch size", "1")
  expect cautions(tab) == ["A batch size of 1 leaves no room for your copy."]
  expect headline(tab) == "3 people in 3 batches" and copy_of(tab, 1) == "ann@firm.com"
}

test "the field says that an address on Never send gets no copy" {
  tab = open_with_copy()
  tab.type(never_send_box, "Pat@firm.com")
  expect cautions(tab) == ["pat@firm.com is on the never-send list, so no copy is added."]
  expect copy_of(tab, 1) == "ann@firm.com; bo@firm.com; cy@firm.com"
}

test "a sender who was invited is in one batch, and is told how to get them all" {
  tab = open_with_copy(people: "pat@firm.com; {invited}")
  tab.type("Batch size", "3")
  expect cautions(tab) == [
    "pat@firm.com is in this mailing, where everyone is in just one batch, so no copy is added. Subtract that address to get a copy of every batch.",
  ]
  expect copy_of(tab, 1) == "pat@firm.com; ann@firm.com; bo@firm.com"
  expect copy_of(tab, 2) == "cy@firm.com"
  tab.type("People in Replied", "pat@firm.com")
  expect cautions(tab) == [] and copy_of(tab, 2) == "cy@firm.com; pat@firm.com"
  tab.click("Everyone 4")
  tab.click("pat@firm.com")
  expect tab.texts(css(".remark"))
    == ["Your copy goes to this address, in each batch that has room for it."]
}

const saved_by_second_layout = `
  {"steps": [{"id": 1, "operation": "add", "name": "Invited", "text": "a@x.io, b@x.io, c@x.io",
    "is_from_copied": false}],
  "never_send": "", "teams": [], "limit": 2, "trusted_domains": [], "settled": [],
  "corrections": {"fixes": {}}, "is_example": false}
  `

test "a mailing that was saved before there was a field opens with it blank" {
  tab = open_tab("/")
  tab.store(:local, "mailing", saved_by_second_layout)
  tab.reload()
  expect tab.value(field) == "" and cautions(tab) == []
  expect copy_of(tab, 1) == "a@x.io; b@x.io" and copy_of(tab, 2) == "c@x.io"
}
