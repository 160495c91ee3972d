// What New mailing does with the names on Never send and on teams, as the page shows it.
import test_tabs { css, role }
import ./helpers {
  copy_of, explanation_of, five_invited, mailed, never_send_box, open_reminder, open_with,
  second_ann, start_new_mailing, three_invited, two_anns, who_is_in,
}
import ./rules/mailing { Mailing, TeamDraft }
import ./rules/reminder { reminder }

with test_tabs

test "a new mailing keeps the addresses that names on Never send and teams were matched to" {
  tab = open_with(Mailing {
    ..reminder(five_invited),
    teams: [TeamDraft { id: 3, text: "Ann Lee; Jan van der Berg" }],
    never_send: "Bo Chan",
    limit: 2,
  })

  expect mailed(tab) == "ann jan | jn dee.park"
  start_new_mailing(tab)
  if each(false, true) { tab.reload() }
  tab.type("People in Invited", "ann@firm.com, bo@firm.com, cy@firm.com, jan@firm.com")
  expect mailed(tab) == "ann jan | cy" and tab.is_visible("Review 0")
  expect explanation_of(tab, "bo@firm.com") == ["On the never-send list"]
  expect explanation_of(tab, "ann@firm.com").has("“Ann Lee” on Team 1 is settled as this address.")
}

test "a name that fits several addresses, or none, is still a name in a new mailing" {
  tab = open_reminder("{five_invited}{second_ann}", never_send: "Ann Lee; Eve Park")
  start_new_mailing(tab)
  expect tab.value(never_send_box) == "Ann Lee; Eve Park\nann@firm.com\nalee@firm.com"
  expect tab.is_visible("Review 1")
  tab.type("People in Invited", "Ann Lee <a@x.io>, Eve Park <e@x.io>, ann@firm.com, cy@firm.com")
  expect mailed(tab) == "cy"
}

test "Review asks about a name whose address was written in only while several fit" {
  set_time_limit(120s)
  listed = each("Ann Lee", "Lee, Ann; ann@firm.com")
  tab = open_reminder(three_invited, never_send: listed)
  start_new_mailing(tab)
  tab.reload()
  expect tab.texts(css(".never-send .found")) == ["1 address"] and tab.is_visible("Review 0")
  tab.type("People in Invited", "Ann Lee <a@x.io>")
  expect tab.is_visible("Review 0")
  tab.type("People in Invited", "Ann Lee <a@x.io>; Ann Lee <b@x.io>; ann@firm.com")
  expect tab.texts(css(".never-send .found")) == ["1 address · 1 to choose"]

  // A choice settles the name, but what was written in stays.
  tab.click("Review 1")
  tab.click(css(".choices button", text: "a@x.io"))
  expect who_is_in(tab) == "b"
}

test "an address that was written in can be deleted, and then its name is listed again" {
  tab = open_reminder(three_invited, never_send: "Ann Lee")
  start_new_mailing(tab)
  tab.type(never_send_box, "Ann Lee")
  tab.type("People in Invited", "ann@firm.com")
  expect mailed(tab) == "ann" and tab.is_visible("Review 1")
}

test "a name on Never send goes on keeping out new addresses after a new mailing" {
  set_time_limit(120s)
  tab = open_reminder(three_invited, never_send: "Ann Lee")
  start_new_mailing(tab)
  expect tab.is_visible("Review 0")
  tab.type("People in Invited", "ann@firm.com; Ann Lee <ann.lee@firm.com>; cy@firm.com")
  expect copy_of(tab, 1) == "cy@firm.com"
  start_new_mailing(tab)
  tab.reload()
  expect tab.value(never_send_box) == "Ann Lee\n; ann@firm.com\nann.lee@firm.com"
  expect tab.is_visible("Review 0")
}

test "a new mailing keeps out both addresses that a name did, unless one was chosen" {
  set_time_limit(120s)
  tab = open_reminder(two_anns, never_send: "Ann Lee")
  is_chosen = each(false, true)
  if is_chosen {
    for name in ["Review 1", "Use ann@firm.com for Ann Lee", "Batches 1"] { tab.click(name) }
  }

  start_new_mailing(tab)
  tab.type("People in Invited", "ann@firm.com; alee@firm.com; cy@firm.com")
  expect copy_of(tab, 1) == if is_chosen { "alee@firm.com; cy@firm.com" } else { "cy@firm.com" }
}

test "a typo that was written into Never send keeps out the right address once it's fixed" {
  set_time_limit(120s)
  tab = open_reminder("Ann Lee <ann@gmial.com>; cy@firm.com", never_send: "Ann Lee")
  start_new_mailing(tab)
  tab.type("People in Invited", "ann@gmial.com; ann@gmail.com; cy@firm.com")
  expect copy_of(tab, 1) == "ann@gmail.com; cy@firm.com"
  for name in ["Review 1", "Fix gmial.com", "Batches 1"] { tab.click(name) }
  expect copy_of(tab, 1) == "cy@firm.com"
}

test "a team's name is settled only if one address fits, and that can be taken back" {
  set_time_limit(120s)
  teams = [TeamDraft { id: 3, name: "Sales", text: "Ann Lee; Cy Day" }]
  tab = open_with(Mailing { ..reminder(two_anns), teams, limit: 50 })
  start_new_mailing(tab)
  tab.click(role(:tab, "Teams 1"))
  expect tab.value("People in Sales") == "Ann Lee; Cy Day\n; cy@firm.com"
  tab.click("Review 1")
  expect tab.texts(css(".unread p")) == ["Ann Lee has no address", "On Sales"]
  expect tab.texts(css(".given p")) == ["Cy Day is cy@firm.com", "On Sales"]
  tab.click("Take back the address for Cy Day")
  expect tab.value("People in Sales") == "Ann Lee; Cy Day"
  expect tab.texts(css(".unread p:first-child"))
    == ["Ann Lee has no address", "Cy Day has no address"]
}
