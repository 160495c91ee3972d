import ./helpers {
  copy_first_batch, never_send_box, open_reminder, paste_at_end, start_new_mailing, three_invited,
}
import test_tabs

with test_tabs

test "Ctrl+Z takes back the latest paste, and not an earlier one into Never send" {
  set_time_limit(120s)
  tab = open_reminder(three_invited)
  tab.paste(never_send_box, "ann@firm.com")
  paste_at_end(tab, "People in Invited", "dee@firm.com")
  tab.press("ctrl+z")
  expect tab.value(never_send_box) == "ann@firm.com"
  if each(true, false) {
    expect copy_first_batch(tab) == "bo@firm.com; cy@firm.com"
  } else {
    tab.press("ctrl+shift+z")
    expect copy_first_batch(tab) == "bo@firm.com; cy@firm.com; dee@firm.com"
  }
}

test "Ctrl+Z takes back a new mailing, and then one paste at a time" {
  set_time_limit(120s)
  tab = open_reminder(three_invited)
  tab.paste(never_send_box, "ann@firm.com")
  start_new_mailing(tab)
  tab.press("ctrl+z")
  expect tab.value(never_send_box) == "ann@firm.com"
  expect tab.value("People in Invited") == three_invited
  expect copy_first_batch(tab) == "bo@firm.com; cy@firm.com"
  for clip in ["bo@firm.com", "cy@firm.com"] { paste_at_end(tab, never_send_box, clip) }
  tab.press("ctrl+z")
  expect copy_first_batch(tab) == "cy@firm.com"
}
