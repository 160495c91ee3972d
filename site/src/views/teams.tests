import test_tabs { css, role }
import ../helpers { at_x, batch, open_with }
import ../rules/mailing { Mailing, TeamDraft }
import ../rules/reminder { reminder }

with test_tabs

test "a team is kept together until it's larger than a batch" {
  tab = open_with(reminder(at_x("a b c d e f"), replied: at_x("f")))
  tab.click(role(:tab, "Teams 0"))
  tab.click("Add a team")
  expect tab.is_focused("Name of team 1")
  expect tab.texts(css(".seating")) == ["Team 1 has nobody in this mailing."]
  tab.type("Name of team 1", "Sales")
  tab.type("People in Sales", at_x("a d e f z"))
  expect batch(tab, 1) == ["a@x.io", "d@x.io", "e@x.io"] and batch(tab, 2) == ["b@x.io", "c@x.io"]
  expect tab.texts(css(".seating")) == ["Sales is together in batch 1."]

  tab.type("Batch size", "2")
  expect tab.texts(css(".seating"))
    == ["Sales is split across batches 1 and 2, because its 3 people don’t fit in one."]
  expect tab.texts(css(".batch h4"))
    == ["Sales · 2 of its 3", "Sales · 1 of its 3", "No team", "No team"]
  expect tab.attribute(css(".batch:nth-child(3) .meter span"), "style")?.contains("50%") == true

  tab.click("Remove Sales")
  expect batch(tab, 1) == ["a@x.io", "b@x.io"] and tab.count(css(".batch h4")) == 0
}

test "when teams that share someone can't both be whole, the page says so, and the higher wins" {
  teams = [
    TeamDraft { id: 3, name: "Red", text: at_x("a b c") },
    TeamDraft { id: 4, name: "Blue", text: at_x("c d e") },
  ]
  tab = open_with(Mailing { ..reminder(at_x("a b c d e")), teams })
  why = "is split across batches 1 and 2, because it shares people with other teams, and one batch can’t hold them all."
  expect tab.texts(css(".split-team")) == ["Blue {why}"]

  tab.click(role(:tab, "Teams 2"))
  expect tab.texts(css(".seating")) == ["Red is together in batch 1.", "Blue {why}"]
  expect tab.texts(css(".batch h4")) == ["Red", "Blue · 2 of its 3"]
  tab.focus("Move team Blue")
  for key in ["space", "up", "space"] { tab.press(key) }
  expect tab.texts(css(".split-team")) == ["Red {why}"]

  tab.type("Batch size", "5")
  expect tab.count(css(".split-team")) == 0 and batch(tab, 1).size == 5
}

test "typing in one team changes no other" {
  teams = [TeamDraft { id: 3, name: "Red", text: at_x("a c") }, TeamDraft { id: 4, name: "Blue" }]
  tab = open_with(Mailing { ..reminder(at_x("a b c d")), teams })
  tab.click(role(:tab, "Teams 2"))
  tab.type("People in Blue", at_x("b d"))
  expect [batch(tab, 1), batch(tab, 2)].sorted() == [["a@x.io", "c@x.io"], ["b@x.io", "d@x.io"]]
  expect tab.value("People in Red") == at_x("a c")
}
