import email { Email }
import test_tabs { css }
import ../helpers {
  at_x, batch, copy_of, headline, never_send_box, open_reminder, open_with, three_invited,
}
import ../rules/mailing { Mailing, SavedAnswer, TeamDraft }
import ../rules/reminder { reminder }

with test_tabs

test "a typo is used as typed until it's fixed, and the fix can be taken back" {
  tab = open_with(reminder("a@gmail.com, b@gmial.com", replied: "a@gmial.com"))
  expect batch(tab, 1) == ["a@gmail.com", "b@gmial.com"]
  expect tab.texts(css(".to-review p")) == ["Before you send, check 1 likely typo."]
  tab.click("Review now")
  expect tab.texts(css(".typo p"))
    == ["gmial.com → gmail.com", "b@gmial.com, on Invited", "a@gmial.com, on Replied"]
  expect tab.texts(css(".typo mark")) == ["ia", "ai"]
  tab.click("Fix gmial.com")
  tab.click("Batches 1")
  expect batch(tab, 1) == ["b@gmail.com"] and tab.count(css(".to-review")) == 0
  tab.click("Review 0")
  tab.click("Take back the fix for a@gmial.com")
  expect headline(tab) == "2 people in 1 batch" and tab.count(css(".typo")) == 1
}

test "a domain that's kept isn't changed, or asked about again" {
  tab = open_with(reminder("a@gmial.com"))
  tab.click("Review 1")
  tab.click("Keep gmial.com")
  tab.reload()
  expect batch(tab, 1) == ["a@gmial.com"]
  tab.click("Review 0")
  tab.click("Take back keeping gmial.com")
  expect tab.count(css(".typo")) == 1
}

test "an address that's given for an unread entry joins the list that it was on" {
  tab = open_with(Mailing { ..reminder(at_x("a b c"), replied: "Al Ng; Al Ng"), never_send: "b@x" })
  tab.click("Review 2")
  expect tab.texts(css(".unread p"))
    == ["Al Ng has no address", "On Replied", "b@x isn’t a valid address", "On Never send"]
  expect tab.is_disabled("Use this address for b@x")
  tab.type("Address for b@x", "b@x.io")
  tab.type("Address for Al Ng", " A@x.io")
  tab.press("enter")
  tab.click("Use this address for b@x")
  expect tab.is_visible("There’s nothing to review.")
  expect tab.texts(css(".tally")) == ["+3 → 3 in", "−1 → 2 in", "−1 → 1 in"]
  expect tab.texts(css(".found")) == ["3 addresses", "1 address", "1 address"]

  // Pasting over the list loses Al's address, so the page has to ask again.
  tab.type("People in Replied", "Al Ng; c@x.io")
  expect tab.texts(css(".unread p")) == ["Al Ng has no address", "On Replied"]
}

test "a damaged address is asked about again once the address that was given for it has gone" {
  tab = open_reminder(three_invited, never_send: "bo@firm")
  tab.click("Review 1")
  tab.type("Address for bo@firm", "bo@firm.com")
  tab.press("enter")
  expect tab.is_visible("There’s nothing to review.")
  tab.click("Batches 1")
  expect copy_of(tab, 1) == "ann@firm.com; cy@firm.com"
  tab.type(never_send_box, "bo@firm")
  expect copy_of(tab, 1) == "ann@firm.com; bo@firm.com; cy@firm.com"
  tab.click("Review 1")
  expect tab.texts(css(".unread p")) == ["bo@firm isn’t a valid address", "On Never send"]
}

test "ignoring an entry on one list doesn't hide it on a later one" {
  tab = open_with(reminder(at_x("a"), replied: "Al Ng"))
  tab.click("Review 1")
  tab.click("Ignore Al Ng")
  tab.click("Review again")
  tab.click("Ignore Al Ng")
  expect tab.count(css(".unread")) == 0
  tab.click("Remove Replied")
  tab.click("Subtract…")
  tab.type("People in Step 2", "Al Ng")
  expect tab.count(css(".unread")) == 1
}

test "a fix that reverses an earlier one takes its place" {
  tab = open_with(reminder("a@acme.org, b@amce.org, c@amce.org"))
  tab.click("Review 1")
  tab.click("Fix acme.org")

  // A longer list shows that the first guess was the wrong way round.
  tab.type("People in Invited", "a@acme.org, d@acme.org, e@acme.org")
  tab.click("Fix amce.org")
  expect tab.count(css(".typo")) == 0
  expect tab.texts(css(".decision p")) == ["a@amce.org is read as a@acme.org"]
  tab.click("Batches 1")
  expect batch(tab, 1) == ["a@acme.org", "d@acme.org", "e@acme.org"]
}

test "an address that its list would read as somebody else's can't be given" {
  tab = open_with(reminder("Al Ng"))
  tab.click("Review 1")
  tab.type("Address for Al Ng", each("al|ng@x.io", "*al@x.io"))
  expect tab.is_disabled("Use this address for Al Ng")
}

test "an entry is answered on its own list alone, and only an ignored one is reviewed again" {
  teams = [TeamDraft { id: 3, name: "Sales", text: "Al Ng" }]
  answers = [
    SavedAnswer { list: :step(1), text: "Al Ng", address: none },
    SavedAnswer { list: :step(2), text: "Al Ng", address: Email.read("a@x.io") },
  ]
  entered = reminder("Al Ng", replied: "Al Ng; a@x.io")
  tab = open_with(Mailing { ..entered, never_send: "Al Ng", teams, answers })
  tab.click("Review 2")
  expect tab.texts(css(".unread .hint")) == ["On Never send", "On Sales"]
  tab.click("Review again")
  expect tab.texts(css(".unread .hint")) == ["On Invited", "On Never send", "On Sales"]
}

test "a typo that another fix led to still says which list it's on" {
  tab = open_with(reminder("a@gmial.com, b@gmial.com", replied: "c@gmial.con"))
  tab.click("Review 2")
  tab.click("Fix gmial.con")
  expect tab.texts(css(".typo .hint"))
    == ["a@gmial.com, on Invited", "b@gmial.com, on Invited", "c@gmial.com, on Replied"]
}

test "a misspelled block is questioned, though each spelling is used once" {
  tab = open_with(Mailing {
    ..reminder("pat@quillworks.com, bo@firm.com"),
    never_send: "pat@quilworks.com",
  })

  both: List<Text> = ["pat@quillworks.com", "bo@firm.com"]
  expect batch(tab, 1) == both
  expect tab.texts(css(".to-review p")) == ["Before you send, check 1 likely typo."]
  tab.click("Review 1")
  expect tab.texts(css(".typo p"))
    == ["quilworks.com → quillworks.com", "pat@quilworks.com, on Never send"]
  is_typo = each(true, false)
  tab.click(if is_typo { "Fix quilworks.com" } else { "Keep quilworks.com" })
  expect tab.is_visible("There’s nothing to review.")
  tab.click("Batches 1")
  expect batch(tab, 1) == if is_typo { ["bo@firm.com"] } else { both }
}

test "two spellings that are used equally often, by different people, aren't questioned" {
  tab = open_with(Mailing {
    ..reminder("pat@quillworks.com, bo@firm.com"),
    never_send: "sam@quilworks.com",
  })

  expect tab.is_visible("Review 0")
}

test "of two equally used spellings, the one that's offered is on the list that's read first" {
  // These are the two steps, Never send, and then two teams.
  (first, second) = each((0, 1), (1, 2), (2, 3), (3, 4), (0, 4))
  var texts = List.filled(5, Text(""))
  texts[first] = "pat@quilworks.com"
  texts[second] = "pat@quillworks.com"
  teams = [TeamDraft { id: 3, text: texts[3] }, TeamDraft { id: 4, text: texts[4] }]
  tab = open_with(Mailing { ..reminder(texts[0], replied: texts[1]), never_send: texts[2], teams })
  tab.click("Review 1")
  expect tab.texts(css(".domains")) == ["quillworks.com → quilworks.com"]
}
