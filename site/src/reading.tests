// How pasted text is read, as the page shows and copies it.
import test_tabs { css }
import ./helpers { copy_of, open_reminder }

with test_tabs

test "a row's name isn't shown if its first address is damaged, or the line is a list" {
  tab = open_reminder(
    "Dee Park\tdee@firm\tann@firm.com\tSales\nBo Chan <bo@firm.com>\tOn leave\nCy Day; Eve Park\tcy@firm.com"
  )
  tab.click("Copy names too")
  expect copy_of(tab, 1) == `ann@firm.com; "Bo Chan" <bo@firm.com>; cy@firm.com`
  tab.click("Review 2")
  expect tab.texts(css(".unread b")) == ["dee@firm", "Cy Day"]
}

test "Review lists names and damaged addresses once each, in the order they came" {
  tab = open_reminder("Al Ng; bo@firm; Cy Day; Ng, Al; bo@firm\nSubject: di@firm.com\nEve Park")
  tab.click("Review 5")
  expect tab.texts(css(".unread b")) == ["Al Ng", "bo@firm", "Cy Day", "di@firm.com", "Eve Park"]
}
