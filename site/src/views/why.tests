import test_tabs { css }
import ../helpers { at_x, batch, never_send_box, open_with }
import ../rules/mailing { Mailing, TeamDraft }
import ../rules/reminder { reminder }

with test_tabs

test "a search finds someone by name, and follows them through each step" {
  tab = open_with(reminder(`a@x.io, "Núñez, José" <jn@x.io>`, replied: at_x("jn")))
  tab.type("Find a person", "jose nunez")
  tab.press("enter")
  expect tab.texts(css(".answer > *")) == ["Left out", "Subtracted by “Replied”"]
  expect tab.texts(css(".trail b")) == ["Add “Invited”", "Subtract “Replied”", "Never send"]
  expect tab.texts(css(".trail p"))
    == ["On this list, so added", "On this list, so taken out", "Not on this list"]
  expect tab.texts(css(".trail .badge")) == ["In", "Out", "Still out"]
}

test "an address that's on no list gets an answer too" {
  tab = open_with(reminder(at_x("a")))
  tab.type("Find a person", "stranger@x.io")
  tab.press("enter")
  expect tab.texts(css(".answer > *")) == ["Left out", "Not added by any step"]
}

test "a half-typed address finds the person, though it's an address in itself" {
  tab = open_with(reminder("ann@firm.com"))
  tab.type("Find a person", "ann@firm.co")
  tab.press("enter")
  expect tab.is_visible("In batch 1")
}

test "someone in a batch can be asked about, and put on the never-send list" {
  teams = [
    TeamDraft { id: 3, name: "Sales", text: at_x("a b c") },
    TeamDraft { id: 4, name: "Legal", text: at_x("d e") },
  ]
  tab = open_with(Mailing { ..reminder(at_x("a b c d e")), teams, never_send: "z@x.io" })
  tab.click("e@x.io")
  expect tab.texts(css(".answer > *")) == ["In batch 2", "Added by “Invited”"]
  expect tab.texts(css(".remark")) == ["Legal is together in batch 2."]
  tab.click("Never send to this address")
  expect tab.texts(css(".answer > *")) == ["Left out", "On the never-send list"]
  expect tab.texts(css(".trail .badge")) == ["In", "Still in", "Out"]
  tab.click("Close")
  expect batch(tab, 2) == ["d@x.io"] and tab.value(never_send_box) == "z@x.io\ne@x.io"
}

test "asking about a typo that's been fixed explains the right address" {
  tab = open_with(reminder("a@gmial.com"))
  tab.click("Review 1")
  tab.click("Fix gmial.com")
  tab.type("Find a person", "a@gmial.com")
  tab.press("enter")
  expect tab.texts(css(".why .identity")) == ["a@gmail.com"]
  expect tab.texts(css(".remark")) == ["Typed as a@gmial.com on Invited, which you fixed."]
}

test "someone who's only in because of a typo is pointed to it" {
  tab = open_with(reminder("a@gmail.com, b@gmail.com", replied: "a@gmial.com, b@gmial.com"))
  tab.click("a@gmail.com")
  expect tab.texts(css(".suspicion p"))
    == ["a@gmial.com, on Replied, may be a typo for a@gmail.com."]
  tab.click("Fix it")
  expect tab.texts(css(".answer > *")) == ["Left out", "Subtracted by “Replied”"]
  tab.click("Close")
  expect batch(tab, 1) == ["b@gmail.com"]
}

test "fixing a typo from its explanation mails the right address, and not the typo" {
  tab = open_with(reminder("a@gmial.com, b@gmial.com"))
  tab.click("a@gmial.com")
  tab.click("Fix it")
  tab.click("Close")
  expect batch(tab, 1) == ["a@gmail.com", "b@gmial.com"]
}

test "a search finds only those who match every word" {
  tab = open_with(reminder("Ann Lee <a@x.io>, Ann Ng <b@x.io>"))
  tab.type("Find a person", "ann ng")
  expect tab.texts(css(".identity b")) == ["Ann Ng"]
}

test "blocking one person doesn't hide another whose address is missing" {
  tab = open_with(Mailing {
    ..reminder("Lee Park <lee@x.io>; Bo Lee <bo@x.io>"),
    never_send: "Bo Lee",
  })

  tab.click("Lee Park")
  tab.click("Never send to this address")
  tab.click("Close")
  expect tab.texts(css(".never-send .found")) == ["1 address · 1 name matched"]
  expect tab.texts(css(".never-send .tally")) == ["−2 → 0 in"]
}

test "a search doesn't deny that a name is on a list" {
  tab = open_with(reminder("Bob Smith <rs@x.io>; Al Ng", replied: "Robert Smith <rs@x.io>"))
  tab.type("Find a person", "Robert")
  expect tab.texts(css(".identity")) == ["Bob Smith rs@x.io"]
  tab.type("Find a person", "Al Ng")
  expect tab.is_visible("No address matches. A name with no address goes to Review.")
}
