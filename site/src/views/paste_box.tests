import test_tabs { css }
import ../helpers { batch, copy_of, never_send_box, open_reminder, open_with, three_invited }
import ../rules/reminder { reminder }

with test_tabs

test "two pastes in a row don't run together into a wrong address" {
  tab = open_with(reminder(""))
  tab.paste("People in Invited", "Zoë a@x.io")
  tab.paste("People in Invited", "Bo <b@x.io>")
  expect tab.value("People in Invited") == "Zoë a@x.io\nBo <b@x.io>"
  expect batch(tab, 1) == ["Zoë", "Bo"]
}

test "a paste that follows lines from Windows doesn't cut an address in two" {
  tab = open_with(reminder(""))
  for clip in ["a@firm.com", "b@firm.com\r\nc@firm.com", "d@firm.com"] {
    tab.paste("People in Invited", clip)
  }

  expect tab.texts(css(".person")) == ["a@firm.com", "b@firm.com", "c@firm.com", "d@firm.com"]
}

test "a name that's pasted after a blocked address doesn't unblock it" {
  tab = open_with(reminder("ann@firm.com, cy@firm.com"))
  tab.paste(never_send_box, "ann@firm.com")
  tab.paste(never_send_box, "Bo Ek")
  expect tab.texts(css(".person")) == ["cy@firm.com"]
  expect tab.texts(css(".never-send .found")) == ["1 address · 1 not read"]
}

// A list may have been saved with any of these, as well as pasted with them.
test "each paste goes at the caret and changes nothing else, however lines end" {
  set_time_limit(120s)
  ending = each("\n", "\r\n", "\r")
  tab = open_with(reminder("a@x.io{ending}b@x.io Zoë"))
  tab.focus("People in Invited")
  tab.press("ctrl+end")
  tab.paste("People in Invited", "c@x.io{ending}😀{ending}d@x.io")
  tab.paste("People in Invited", "e@x.io")
  expect tab.value("People in Invited") == "a@x.io\nb@x.io Zoë\nc@x.io\n😀\nd@x.io\ne@x.io"

  tab.press("ctrl+home")
  tab.paste("People in Invited", "f@x.io{ending}g@x.io")
  tab.paste("People in Invited", "h@x.io")
  expect tab.value("People in Invited").starts_with("f@x.io\ng@x.io\nh@x.io\na@x.io\nb@x.io Zoë\n")
}

test "a second paste into Never send doesn't run into the first" {
  set_time_limit(120s)
  (first, second) = each(
    ("Ann Lee\tLeft in May", "Bo Chan\tLeft in June"),
    ("Ann Lee", "Bo Chan"),
    ("Ann Lee\tAccepted\t", "Bo Chan"),
    ("Ann Lee\tann@firm.com\tSales", "Bo Chan"),
    ("ann@firm.com ", "Bo Chan"),
  )
  tab = open_reminder(three_invited)
  for clip in [first, second] { tab.paste(never_send_box, clip) }
  expect copy_of(tab, 1) == "cy@firm.com"
  expect tab.value(never_send_box) == "{first}\n{second}"
}

test "a paste can still mend an address" {
  tab = open_reminder(three_invited)
  for clip in ["ann@", "firm.com"] { tab.paste(never_send_box, clip) }
  expect tab.value(never_send_box) == "ann@firm.com"
}

test "a paste over the whole list gets no line break, and one Ctrl+Z takes it back" {
  set_time_limit(120s)
  tab = open_reminder(three_invited, never_send: "Ann Lee")
  tab.press_in(never_send_box, "ctrl+a")
  tab.paste(never_send_box, "Bo Chan\tLeft in June")
  expect tab.value(never_send_box) == "Bo Chan\tLeft in June"
  expect copy_of(tab, 1) == "ann@firm.com; cy@firm.com"
  tab.press_in(never_send_box, "ctrl+z")
  expect tab.value(never_send_box) == "Ann Lee"
  expect copy_of(tab, 1) == "bo@firm.com; cy@firm.com"
}
