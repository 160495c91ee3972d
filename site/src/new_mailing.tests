// What New mailing does with the names on Never send and on teams, as the page shows it.
import test_tabs { css, role }
import ./helpers { copy_of, open_reminder, open_with, start_new_mailing, two_anns }
import ./rules/mailing { Mailing, TeamDraft }
import ./rules/reminder { reminder }

with test_tabs

test "a typo that was written into Never send keeps out the right address once it's fixed" {
  set_time_limit(120s)
  tab = open_reminder("Ann Lee <ann@gmial.com>; cy@firm.com", never_send: "Ann Lee")
  start_new_mailing(tab)
  tab.type("People in Invited", "ann@gmial.com; ann@gmail.com; cy@firm.com")
  expect copy_of(tab, 1) == "ann@gmail.com; cy@firm.com"
  for name in ["Review 1", "Fix gmial.com", "Batches 1"] { tab.click(name) }
  expect copy_of(tab, 1) == "cy@firm.com"
}

test "a team's name is settled only if one address fits, and that can be taken back" {
  set_time_limit(120s)
  teams = [TeamDraft { id: 3, name: "Sales", text: "Ann Lee; Cy Day" }]
  tab = open_with(Mailing { ..reminder(two_anns), teams, limit: 50 })
  start_new_mailing(tab)
  tab.click(role(:tab, "Teams 1"))
  expect tab.value("People in Sales") == "Ann Lee; Cy Day\n; cy@firm.com"
  tab.click("Review 1")
  expect tab.texts(css(".unread p")) == ["Ann Lee has no address", "On Sales"]
  expect tab.texts(css(".given p")) == ["Cy Day is cy@firm.com", "On Sales"]
  tab.click("Take back the address for Cy Day")
  expect tab.value("People in Sales") == "Ann Lee; Cy Day"
  expect tab.texts(css(".unread p:first-child"))
    == ["Ann Lee has no address", "Cy Day has no address"]
}
