// People who are listed by name alone, as the page shows them.
import test_tabs { css, open_tab }
import ./helpers {
  copy_of, explanation_of, five_invited, headline, mailed, never_send_box, open_reminder, open_with,
  second_ann, two_anns, who_is_in,
}
import ./rules/mailing { Mailing, TeamDraft }
import ./rules/reminder { reminder }

with test_tabs

test "a name that fits one address stands for it, and follows edits" {
  tab = open_reminder(five_invited, replied: "Lee, Ann; BO CHAN; jose nunez; van der Berg, Jan")
  expect mailed(tab) == "dee.park" and tab.count(css(".to-review")) == 0
  expect tab.texts(css(".step .found")) == ["5 addresses", "0 addresses · 4 names matched"]
  expect tab.texts(css(".step .tally")) == ["+5 → 5 in", "−4 → 1 in"]
  tab.click("Review 0")
  expect tab.texts(css(".match p:first-child")) == [
    "Lee, Ann is ann@firm.com",
    "BO CHAN is bo@firm.com",
    "jose nunez is jn@firm.com",
    "van der Berg, Jan is jan@firm.com",
  ]
  expect tab.texts(css(".match .hint")) == List.filled(4, Text("On Replied"))
  tab.click("Everyone 5")
  expect tab.count(css("td", text: "Subtracted by “Replied”")) == 4
  tab.type("People in Replied", "Ann Lee, Bo Chan")
  expect who_is_in(tab) == "jn jan dee.park"
}

test "a name that fits nobody is listed, and is still looked up once it's ignored" {
  tab = open_reminder(five_invited, replied: "Ann; Lee Ann; A. Lee; Dee Park; Park, Eve")
  expect mailed(tab) == "ann bo jn jan dee.park"
  tab.click("Review 5")
  expect tab.texts(css(".unread b")) == ["Ann", "Lee Ann", "A. Lee", "Dee Park", "Park, Eve"]
  tab.click("Ignore Park, Eve")
  expect tab.is_visible("Review 4")
  tab.type("People in Invited", "{five_invited}; Eve Park <eve@firm.com>")
  expect who_is_in(tab) == "ann bo jn jan dee.park"
  expect tab.texts(css(".match p")) == ["Park, Eve is eve@firm.com", "On Replied"]
}

test "a name that fits two addresses stands for nobody until one is chosen" {
  tab = open_reminder("{five_invited}{second_ann}", replied: "Ann Lee")
  expect mailed(tab) == "ann bo jn jan dee.park alee"
  expect tab.is_visible("Before you send, check 1 name that fits several addresses.")
  expect tab.texts(css(".subtract .found")) == ["0 addresses · 1 to choose"]
  tab.click("Review 1")
  expect tab.texts(css(".choices button")) == ["ann@firm.com", "alee@firm.com"]
  tab.click("Use alee@firm.com for Ann Lee")
  if each(true, false) {
    tab.reload()
    expect who_is_in(tab) == "ann bo jn jan dee.park" and tab.is_visible("Review 0")
  } else {
    tab.click("Undo")
    expect who_is_in(tab) == "ann bo jn jan dee.park alee" and tab.is_visible("Review 1")
  }
}

test "a name that fits two addresses keeps neither until one is chosen" {
  tab = open_reminder(two_anns, replied: "Ann Lee; Cy Day")
  tab.type("What Replied does", "Keep only")
  expect copy_of(tab, 1) == "cy@firm.com"
  for name in ["Review 1", "Use alee@firm.com for Ann Lee", "Batches 1"] { tab.click(name) }
  expect copy_of(tab, 1) == "alee@firm.com; cy@firm.com"
}

test "a note rules out a namesake who has a different one" {
  tab = open_reminder("{five_invited}{second_ann}", replied: "Ann Lee (Sales)")
  expect mailed(tab) == "bo jn jan dee.park alee" and tab.is_visible("Review 0")
}

test "a name on Never send keeps out everyone it fits, until one is chosen" {
  tab = open_reminder("{five_invited}{second_ann}", never_send: "Ann Lee")
  tab.click("Remove Replied")
  expect mailed(tab) == "bo jn jan dee.park"
  tab.click("Review 1")
  is_ignored = each(true, false)
  tab.click(if is_ignored { "Ignore Ann Lee" } else { "Use ann@firm.com for Ann Lee" })
  expect tab.is_visible("Review 0")
  expect who_is_in(tab) == if is_ignored { "bo jn jan dee.park" } else { "bo jn jan dee.park alee" }
}

test "fixing a typo leaves a name with one address to fit" {
  tab = open_reminder(
    "Ann Lee <ann@gmial.com>; Ann Lee <ann@gmail.com>; bo@firm.com",
    replied: "Ann Lee",
  )
  expect headline(tab) == "3 people in 1 batch"
  expect tab.is_visible(
    "Before you send, check 1 likely typo and 1 name that fits several addresses."
  )
  tab.click("Review 2")
  tab.click("Fix gmial.com")
  expect who_is_in(tab) == "bo" and tab.is_visible("Review 0")
}

test "a spreadsheet's rows match, and a list of names isn't called empty" {
  tab = open_reminder(
    "Ann\tLee\tSales\tann@firm.com\nBo Chan\tLegal\tbo@firm.com\ncy@firm.com\tCy Day",
    replied: "Ann Lee\tRequired Attendee\tNone\nDay, Cy\tOptional Attendee\tNone",
  )
  tab.type("What Replied does", "Keep only")
  expect mailed(tab) == "ann cy" and tab.is_visible("Review 0")
  expect not tab.is_visible("This list is empty, so it keeps nobody.")
}

test "an address that's given takes the place of a match, on that list alone" {
  tab = open_with(Mailing {
    ..reminder(five_invited, replied: "Ann Lee; LEE, ANN"),
    teams: [TeamDraft { id: 3, name: "Sales", text: "Lee, Ann" }],
    limit: 50,
  })

  tab.click("Review 0")
  expect tab.texts(css(".match .hint")) == ["On Replied", "On Sales"]
  tab.type("Address for Ann Lee", "dee.park@firm.com")
  tab.press("enter")
  expect tab.texts(css(".match p")) == ["Lee, Ann is ann@firm.com", "On Sales"]
  expect tab.texts(css(".subtract .found")) == ["1 address"] and tab.is_visible("Review 0")
  tab.click("Batches 1")
  expect tab.texts(css(".person")) == ["Ann Lee", "Chan, Bo", "José Núñez", "Jan van der Berg"]
  expect tab.texts(css(".batch h4")) == ["Sales", "No team"]
}

test "the step of the copied looks up no names while it subtracts" {
  tab = open_with(Mailing { ..reminder(five_invited), limit: 2 })
  tab.click("Copy batch 2")
  tab.click("Copy batch 1")
  expect tab.count(css(".toast")) == 1 and tab.is_visible("Copied batch 1 (2 addresses).")
  for name in ["Clear the marks", "Clear", "Copy batch 1"] { tab.click(name) }
  tab.type("Batch size", "3")
  tab.click("Subtract the 2 copied")
  tab.type("People in Already sent", "{tab.value("People in Already sent")}\nJosé Núñez")
  expect who_is_in(tab) == "jn jan dee.park"
  expect tab.texts(css(".unread p")) == ["José Núñez has no address", "On Already sent"]
  tab.type("What Already sent does", "Keep only")
  expect who_is_in(tab) == "ann bo jn"
}

test "an explanation blames the step that has the name, and quotes it" {
  tab = open_reminder(five_invited, replied: "Lee, Ann; BO CHAN; jose nunez; van der Berg, Jan")
  expect explanation_of(tab, "ann@firm.com")
    == ["Subtracted by “Replied”", "“Lee, Ann” on Replied was matched to this address."]
  expect explanation_of(tab, "dee.park@firm.com") == ["Added by “Invited”"]
}

test "an explanation says what a name that fits several addresses does" {
  tab = open_reminder("{five_invited}{second_ann}", replied: "Lee, Ann", never_send: "Ann Lee")
  undecided =
    "“Lee, Ann” on Replied fits 2 addresses, and stands for nobody until you choose one in Review."
  expect explanation_of(tab, "alee@firm.com") == [
    "On the never-send list",
    undecided,
    "“Ann Lee” on Never send fits 2 addresses, and keeps them all out until you choose one in Review.",
  ]
  tab.click("Review 2")
  tab.click("Use ann@firm.com for Ann Lee")
  expect explanation_of(tab, "alee@firm.com") == ["Added by “Invited”", undecided]
  expect explanation_of(tab, "ann@firm.com")
    == ["On the never-send list", undecided, "“Ann Lee” on Never send is settled as this address."]
}

test "a choice can be taken back after a reload, or undone by deleting its address" {
  tab = open_reminder("{five_invited}{second_ann}", never_send: "Ann Lee")
  tab.click("Review 1")
  tab.click("Use alee@firm.com for Ann Lee")
  tab.reload()
  expect who_is_in(tab) == "ann bo jn jan dee.park"
  expect tab.texts(css(".given p")) == ["Ann Lee is alee@firm.com", "On Never send"]
  if each(true, false) {
    tab.click("Take back the address for Ann Lee")
  } else {
    tab.type(never_send_box, "Ann Lee")
  }

  expect tab.value(never_send_box) == "Ann Lee" and tab.count(css(".given")) == 0
  expect who_is_in(tab) == "bo jn jan dee.park" and tab.is_visible("Review 1")
}

const saved_before_notes_were_read = `
  {"steps": [
    {"id": 1, "operation": "add", "name": "Invited",
      "text": "Ann Lee <ann@firm.com>; Bo Chan <bo@firm.com>; Cy Day <cy@firm.com>"},
    {"id": 2, "operation": "subtract", "name": "Replied", "text": ""}],
  "never_send": "Ann Lee (Sales); Eve Park (Legal)\nbo@firm.com",
  "settled": [
    {"list": "never_send", "text": "Ann Lee Sales", "address": "bo@firm.com"},
    {"list": "never_send", "text": "Eve Park Legal", "address": null}],
  "teams": [], "limit": 50, "trusted_domains": [], "corrections": {"fixes": {}}, "is_example": false}
  `

test "answers that an earlier version saved still stand, and can be taken back" {
  tab = open_tab("/")
  tab.store(:local, "mailing", saved_before_notes_were_read)
  tab.reload()
  expect copy_of(tab, 1) == "ann@firm.com; cy@firm.com"
  for name in ["Review 0", "Take back the address for Ann Lee (Sales)", "Batches 1"] {
    tab.click(name)
  }

  expect copy_of(tab, 1) == "bo@firm.com; cy@firm.com" and tab.is_visible("Review 0")
}
