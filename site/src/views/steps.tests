import test_tabs { css }
import ../helpers { at_x, batch, headline, never_send_box, open_with }
import ../rules/mailing { Mailing }
import ../rules/reminder { reminder }

with test_tabs

test "stacked steps give batches, and are still there after a reload" {
  tab = open_with(Mailing {})
  expect headline(tab) == "No batches yet"
  tab.click("Add…")
  expect tab.is_focused("People in Step 1")
  tab.type("People in Step 1", "{at_x("a b c d e A")}; Somebody Else")
  tab.click("Subtract…")
  tab.type("Name of step 2", "Replied")
  tab.type("People in Replied", at_x("b z"))
  tab.click("Keep only…")
  expect tab.is_visible("This list is empty, so it keeps nobody.")
  tab.type("People in Step 3", at_x("a b c d"))
  tab.type(never_send_box, at_x("c"))
  tab.reload()
  expect tab.texts(css(".found"))
    == ["5 addresses · 1 repeat merged · 1 not read", "2 addresses", "4 addresses", "1 address"]
  expect tab.texts(css(".tally")) == ["+5 → 5 in", "−1 → 4 in", "−1 → 3 in", "−1 → 2 in"]
  expect headline(tab) == "2 people in 1 batch" and batch(tab, 1) == ["a@x.io", "d@x.io"]
}

test "moving a step changes who's in, but lets nobody past the never-send list" {
  tab = open_with(Mailing { ..reminder(at_x("a b c"), replied: at_x("b")), never_send: at_x("c") })
  expect batch(tab, 1) == ["a@x.io"]
  tab.focus(css("li:has(.subtract) > button"))
  for key in ["space", "up", "space"] { tab.press(key) }
  expect batch(tab, 1) == ["a@x.io", "b@x.io"]
  expect tab.has_text(css(".step.subtract"), "Nobody is in yet, so this does nothing.")
}

test "a step can change what it does, or be removed" {
  tab = open_with(reminder(at_x("a b c"), replied: at_x("b")))
  tab.type("What Replied does", "Keep only")
  expect batch(tab, 1) == ["b@x.io"]
  tab.click("Remove Replied")
  expect batch(tab, 1) == ["a@x.io", "b@x.io", "c@x.io"]
}
