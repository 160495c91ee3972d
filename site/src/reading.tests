// How pasted text is read, as the page shows and copies it.
import test_tabs { css }
import ./helpers { copy_of, open_reminder }

with test_tabs

test "a row's name isn't shown if its first address is damaged, or the line is a list" {
  tab = open_reminder(
    "Dee Park\tdee@firm\tann@firm.com\tSales\nBo Chan <bo@firm.com>\tOn leave\nCy Day; Eve Park\tcy@firm.com"
  )
  tab.click("Copy names too")
  expect copy_of(tab, 1) == `ann@firm.com; "Bo Chan" <bo@firm.com>; cy@firm.com`
  tab.click("Review 2")
  expect tab.texts(css(".unread b")) == ["dee@firm", "Cy Day"]
}

test "Review lists names and damaged addresses once each, in the order they came" {
  tab = open_reminder("Al Ng; bo@firm; Cy Day; Ng, Al; bo@firm\nSubject: di@firm.com\nEve Park")
  tab.click("Review 5")
  expect tab.texts(css(".unread b")) == ["Al Ng", "bo@firm", "Cy Day", "di@firm.com", "Eve Park"]
}

test "a damaged address isn't listed after a name that has the very same text" {
  tab = open_reminder(`"a b@x" <c@x.io>`, replied: "\"a b@x\" <\tSales\n<a b@x>")
  expect tab.is_visible("Review 0")
}

test "a name just before somebody else's name and address is a person too" {
  invited = "Dan Smith <dsmith@firm.com>; Daniel Jones <dan@firm.com>; B. Chan <u1@firm.com>; A. Lee <u2@firm.com>; Cy Day <cy@firm.com>"
  (replied, never_send) = each(
    ("", "Dan Smith\nDaniel Jones <dan@firm.com>\nB. Chan, A. Lee <u2@firm.com>"),
    (`Dan Smith, "Jones, Daniel" <dan@firm.com>; B. Chan, A. Lee <u2@firm.com>`, ""),
  )
  tab = open_reminder(invited, replied: replied, never_send: never_send)
  expect copy_of(tab, 1) == "cy@firm.com"
}

test "two single words around a comma are one person, whatever is in them" {
  tab = open_reminder(
    "O'Hara, Mary-Jo <u4@firm.com>; Smith, John A. <u5@firm.com>; Lee, Ann <u6@firm.com>\nBo Chan\nbo@firm.com",
    replied: "Mary-Jo O'Hara",
  )
  expect tab.is_visible("Review 0")
  tab.click("Copy names too")
  expect copy_of(tab, 1)
    == `"Smith, John A." <u5@firm.com>; "Lee, Ann" <u6@firm.com>; "Bo Chan" <bo@firm.com>`
}
