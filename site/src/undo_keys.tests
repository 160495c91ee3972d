import random
import test_tabs { BrowserTab, role, wait }
import ./helpers {
  copy_of, never_send_box, open_reminder, open_with, paste_at_end, start_new_mailing, three_invited,
}
import ./rules/mailing { Mailing, TeamDraft }
import ./rules/reminder { reminder }

with test_tabs

test "Ctrl+Z takes back the latest paste, and not an earlier one into Never send" {
  set_time_limit(120s)
  tab = open_reminder(three_invited)
  tab.paste(never_send_box, "ann@firm.com")
  paste_at_end(tab, "People in Invited", "dee@firm.com")
  tab.press("ctrl+z")
  expect tab.value(never_send_box) == "ann@firm.com"
  if each(true, false) {
    expect copy_of(tab, 1) == "bo@firm.com; cy@firm.com"
  } else {
    tab.press("ctrl+shift+z")
    expect copy_of(tab, 1) == "bo@firm.com; cy@firm.com; dee@firm.com"
  }
}

test "Ctrl+Z takes back a new mailing, and then one paste at a time" {
  set_time_limit(120s)
  tab = open_reminder(three_invited)
  tab.paste(never_send_box, "ann@firm.com")
  start_new_mailing(tab)
  tab.press("ctrl+z")
  expect tab.value(never_send_box) == "ann@firm.com"
  expect tab.value("People in Invited") == three_invited
  expect copy_of(tab, 1) == "bo@firm.com; cy@firm.com"
  for clip in ["bo@firm.com", "cy@firm.com"] { paste_at_end(tab, never_send_box, clip) }
  tab.press("ctrl+z")
  expect copy_of(tab, 1) == "cy@firm.com"
}

type Move =
  | paste_in_line
  | paste_on_own_line
  | type_a_key
  | change_operation
  | add_step
  | start_next
  | search
  | go_back
  | go_forward

fn saved(tab: BrowserTab) -> Text { tab.stored(:local, "mailing") else "" }

// Opening a tab is slow, so this takes a few long walks in place of many short ones.
test "in every field, the keys go back and forth through the changes in the order they were made" {
  set_time_limit(240s)
  var rng = random.new(each(1, 2, 3))
  tab = open_reminder(three_invited)
  boxes: List<Text> = ["People in Invited", never_send_box]
  fields = boxes + ["Name of step 2", "Send a copy to", "Batch size"]
  var versions: List<Text> = [saved(tab)], at = 0, typing_in = ""
  for turn in 0..45 {
    move = if rng.below(4) == 0 { Move.go_back } else { Move.all[rng.below(Move.all.size)] }
    (box, field) = (boxes[rng.below(boxes.size)], fields[rng.below(fields.size)])
    match move {
      :paste_in_line => paste_at_end(tab, box, ", p{turn}@firm.com")
      :paste_on_own_line => paste_at_end(tab, box, "p{turn}@firm.com")
      :type_a_key => {
        // Without a pause, this would be part of the same change.
        if field == typing_in { wait(3s) }
        tab.press_in(field, "end")
        tab.press("1")
      }
      :change_operation => {
        is_adding = tab.value("What Invited does") == "add"
        tab.type("What Invited does", if is_adding { "Keep only" } else { "Add" })
      }
      :add_step => tab.click("Subtract…")
      :start_next => start_new_mailing(tab)
      :search => {
        tab.type("Find a person", "bo")
        for _ in 0..4 { tab.press("ctrl+z") }
        expect tab.value("Find a person") == "" and saved(tab) == versions[at]
        continue
      }
      :go_back => tab.press_in(field, "ctrl+z")
      :go_forward => tab.press_in(field, "ctrl+shift+z")
    }

    typing_in = if move == :type_a_key { field } else { "" }
    match move {
      :go_back => at = max(at - 1, 0)
      :go_forward => at = min(at + 1, versions.size - 1)
      else => {
        expect saved(tab) != versions[at]
        at += 1
        versions.truncate(at)
        versions.push(saved(tab))
      }
    }

    expect saved(tab) == versions[at]
  }

  for version in versions[..at].reversed() {
    tab.press_in(never_send_box, "ctrl+z")
    expect saved(tab) == version
  }

  for version in versions[1..] {
    tab.press("ctrl+shift+z")
    expect saved(tab) == version
  }
}

test "the caret is left where the change was taken back or put back" {
  set_time_limit(120s)
  tab = open_reminder("zoë@x.io\nb@x.io")
  tab.press_in("People in Invited", "ctrl+home")
  for key in ["end", ";", "ctrl+z", ","] { tab.press(key) }
  expect tab.value("People in Invited") == "zoë@x.io,\nb@x.io"
  for key in ["ctrl+z", "ctrl+y", ";"] { tab.press(key) }
  expect tab.value("People in Invited") == "zoë@x.io,;\nb@x.io"
}

test "Ctrl+Z takes back a batch size, even one that wasn't a number" {
  set_time_limit(120s)
  tab = open_reminder(three_invited)
  tab.paste(never_send_box, "ann@firm.com")
  tab.focus("Batch size")
  for key in ["ctrl+a", each("7", "0", "backspace"), "ctrl+z"] { tab.press(key) }
  expect tab.value("Batch size") == "50" and tab.value(never_send_box) == "ann@firm.com"
}

test "Ctrl+Z in the search doesn't go back past a later change, or into another field" {
  set_time_limit(120s)
  tab = open_reminder(three_invited, replied: "Front Desk")
  tab.click("Review 1")
  tab.type("Address for Front Desk", "desk")
  tab.type("Find a person", "x")
  tab.click("Add…")
  tab.press_in("Find a person", "end")
  for key in ["y", "ctrl+z", "ctrl+z", "ctrl+z"] { tab.press(key) }
  expect tab.value("Find a person") == "x" and tab.value("Address for Front Desk") == "desk"
  expect tab.is_visible("Steps 3")
  tab.press("ctrl+shift+z")
  expect tab.value("Find a person") == "xy"
}

test "a step's name and its list are undone separately" {
  set_time_limit(120s)
  tab = open_reminder(three_invited)
  tab.type("Name of step 2", "Left")
  tab.type("People in Left", "ann")
  tab.press("ctrl+z")
  expect tab.value("People in Left") == ""
}

test "a team's name and a paste straight afterward are undone separately" {
  set_time_limit(120s)
  tab = open_with(Mailing { ..reminder(three_invited), teams: [TeamDraft { id: 3, name: "Red" }] })
  tab.click(role(:tab, "Teams 1"))
  tab.type("Name of team 1", "Sales")
  tab.paste("People in Sales", "Ann Lee; Cy Day")
  tab.press("ctrl+z")
  expect tab.value("People in Sales") == "" and tab.value("Name of team 1") == "Sales"
  tab.press("ctrl+z")
  expect tab.value("Name of team 1") == "Red"
}
