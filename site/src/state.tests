import random
import test_tabs { css, open_tab, wait }
import ./helpers { at_x, batch, headline, never_send_box, open_with, start_new_mailing }
import ./rules/mailing { Mailing, TeamDraft }
import ./rules/reminder { reminder }

with test_tabs

test "a removed step comes back with Undo, and goes again with Redo" {
  tab = open_with(reminder(at_x("a b"), replied: at_x("b")))
  expect tab.is_disabled("Undo")
  tab.click("Remove Replied")
  tab.press("ctrl+z")
  expect batch(tab, 1) == ["a@x.io"]
  if each(true, false) { tab.click("Redo") } else { tab.press("ctrl+shift+z") }
  tab.reload()
  expect batch(tab, 1) == ["a@x.io", "b@x.io"]
}

test "Ctrl+Y does nothing outside a field" {
  tab = open_with(reminder(at_x("a")))
  tab.click("Remove Replied")
  for key in ["ctrl+z", "ctrl+y"] { tab.press(key) }
  expect tab.is_visible("Steps 2")
}

test "a burst of typing is undone at once, and a pause starts another" {
  tab = open_with(reminder(""))
  tab.type("People in Invited", at_x("a"))
  wait(3s)
  tab.type("People in Invited", at_x("b c"))
  tab.type("People in Replied", at_x("b"))
  tab.click("Undo")
  expect batch(tab, 1) == ["b@x.io", "c@x.io"]
  tab.click("Undo")
  expect tab.value("People in Invited") == "a@x.io"
  tab.type("People in Replied", at_x("a"))
  expect tab.is_disabled("Redo")
}

test "Undo doesn't forget who has been copied" {
  tab = open_with(reminder(at_x("a b c d")))
  tab.type("Batch size", "2")
  tab.click("Copy batch 1")
  tab.click("Undo")
  expect tab.is_visible("You’ve already copied 2 of these.")
}

test "undoing a new mailing brings back who had been copied" {
  tab = open_with(reminder(at_x("a b c d")))
  tab.click("Copy batch 1")
  start_new_mailing(tab)
  tab.click("Undo")
  tab.reload()
  expect tab.texts(css(".progress")) == ["3 of 4 copied."]
}

type Move = copy_first | copy_second | start_next | go_back | go_forward

// Opening a tab is slow, so this takes a few long walks in place of many short ones.
test "each mailing shows just the marks that were made in it" {
  set_time_limit(120s)
  var rng = random.new(each(1, 2, 3))
  tab = open_with(reminder(at_x("a b c d")))
  var marks: List<Set<Text>> = [Set()], at = 0
  for _ in 0..40 {
    move = Move.all[rng.below(Move.all.size)]
    match move {
      :copy_first | :copy_second => {
        number = if move == :copy_first { 1 } else { 2 }
        tab.click("Copy batch {number}")
        marks[at].add("Batch {number}")
      }
      // Starting a mailing and filling it in are two steps to undo.
      :start_next => {
        start_new_mailing(tab)
        tab.type("People in Invited", at_x("a b c d"))
        at += 1
        marks.truncate(at)
        marks.push(Set())
      }
      :go_back if at > 0 => {
        for _ in 0..2 { tab.click("Undo") }
        at -= 1
      }
      :go_forward if at + 1 < marks.size => {
        for _ in 0..2 { tab.click("Redo") }
        at += 1
      }
      else => {}
    }

    expect tab.texts(css(".batch:has(.postmark) h3")) == marks[at].keys().sorted()
  }
}

test "two tabs share one mailing, and neither can undo the other's work" {
  first = open_with(reminder(at_x("a b c")))
  second = open_tab("/")
  first.type("People in Replied", at_x("a"))
  second.type(never_send_box, at_x("b"))
  expect batch(first, 1) == ["c@x.io"] and batch(second, 1) == ["c@x.io"]
  expect first.is_disabled("Undo")
}

test "a new mailing keeps the never-send list and the teams, but no steps or marks" {
  teams = [TeamDraft { id: 3, name: "Sales", text: at_x("a") }]
  tab = open_with(Mailing {
    ..reminder(at_x("a b c"), replied: at_x("c")),
    teams,
    never_send: at_x("b"),
  })

  tab.click("Copy batch 1")
  tab.click("New mailing")
  tab.click("Cancel")
  expect headline(tab) == "1 person in 1 batch"
  start_new_mailing(tab)
  expect headline(tab) == "No batches yet"
  tab.type("People in Invited", at_x("a b c"))
  expect batch(tab, 1) == ["a@x.io", "c@x.io"] and tab.count(css(".progress")) == 0
  expect tab.texts(css(".batch h4")) == ["Sales", "No team"]
}

test "clearing the example leaves nothing of it, and asks first if it's been typed in" {
  tab = open_tab("/")
  tab.click("Start with my own lists")
  expect tab.is_visible("Everyone 0") and tab.is_focused("People in Invited")
  tab.click("Undo")
  tab.type(never_send_box, at_x("a"))
  tab.click("Start with my own lists")
  tab.click("Cancel")
  expect tab.value(never_send_box) == "a@x.io"
}

test "typing over the example offers a new mailing, which keeps the never-send list and teams" {
  tab = open_tab("/")
  expect tab.is_visible("This is an example.") and not tab.is_visible("New mailing")
  tab.type("People in Invited", "ann@firm.com")
  tab.type(never_send_box, "bo@firm.com")
  start_new_mailing(tab)
  if each(false, true) { tab.reload() }
  expect tab.texts(css(".step .found")) == ["0 addresses", "0 addresses"]
  expect tab.value(never_send_box) == "bo@firm.com" and tab.is_visible("Teams 3")
  expect tab.is_visible("New mailing") and not tab.is_visible("This is an example.")
}

type Edit =
  | step_text
  | step_name
  | step_operation
  | step_added
  | step_removed
  | block_typed
  | block_clicked
  | team_text
  | team_name
  | team_added
  | team_removed

test "any change to the example's lists offers a new mailing, until it's undone" {
  set_time_limit(120s)
  tab = open_tab("/")

  // These aren't changes to a list.
  tab.type("Batch size", "9")
  tab.click("Review 3")
  tab.click("Fix quilworks.example")
  tab.click("Batches 3")

  for change in Edit.all {
    expect not tab.is_visible("New mailing")
    if change == :team_text { tab.click("Teams 3") }
    match change {
      :step_text => tab.type("People in Replied", "")
      :step_name => tab.type("Name of step 1", "Mine")
      :step_operation => tab.type("What Replied does", "Keep only")
      :step_added => tab.click("Add…")
      :step_removed => tab.click("Remove Replied")
      :block_typed => tab.type(never_send_box, at_x("a"))
      :block_clicked => for name in ["Sam Whitlock", "Never send to this address", "Close"] {
        tab.click(name)
      }
      :team_text => tab.type("People in Design", at_x("a"))
      :team_name => tab.type("Name of team 1", "Mine")
      :team_added => tab.click("Add a team")
      :team_removed => tab.click("Remove Design")
    }

    expect tab.is_visible("New mailing")
    tab.click("Undo")
  }
}

test "the page says so if what it saved can't be read" {
  tab = open_tab("/")
  tab.store(:local, "mailing", `{"limit": 0}`)
  tab.reload()
  expect tab.is_visible("Your saved lists couldn’t be read.")
}

test "the page goes on working when the browser's storage is full" {
  tab = open_with(reminder(at_x("a b c")))
  tab.set_storage_full(true)
  tab.type(never_send_box, at_x("a"))
  tab.type("People in Replied", at_x("b"))
  expect batch(tab, 1) == ["c@x.io"]
}
