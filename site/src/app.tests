import test_tabs { css, open_tab }
import ./helpers { copy_of, headline, never_send_box }

with test_tabs

test "a first visit shows a worked example" {
  tab = open_tab("/")
  expect tab.texts(css(".tally"))
    == ["+20 → 20 in", "+8 → 28 in", "−2 → 26 in", "−2 → 24 in", "−1 → 23 in"]
  expect headline(tab) == "23 people in 3 batches"
}

test "README.md's example gives the batches that it shows" {
  set_time_limit(120s)
  invited = """
    "Lee, Ann" <ann@firm.com>; Bo Chan <bo@firm.com>; Cy Day <cy@firm.com>
    dee@firm.com, eve@firm.com, fay@firm.com, gus@firm.com, ANN@firm.com
    """

  tab = open_tab("/")
  tab.click("Start with my own lists")
  tab.paste("People in Invited", invited)
  tab.paste("People in Replied", "Bo Chan")
  tab.paste(never_send_box, "eve@firm.com")
  for name in ["Teams 0", "Add a team"] { tab.click(name) }
  tab.paste("People in Team 1", "ann@firm.com, gus@firm.com")
  tab.type("Batch size", "3")
  expect headline(tab) == "5 people in 2 batches" and tab.is_visible("Review 0")
  expect copy_of(tab, 1) == "ann@firm.com; gus@firm.com; cy@firm.com"
  expect copy_of(tab, 2) == "dee@firm.com; fay@firm.com"
}

test "every part of the page fits a phone" {
  set_time_limit(120s)
  tab = open_tab("/")
  tab.resize(360, 740)
  for name in ["Batches 3", "Teams 3", "Review 3", "Everyone 30"] {
    tab.click(name)
    expect not tab.overflows_horizontally(css("html"))
  }
}

test "the slash key goes to the search" {
  tab = open_tab("/")
  tab.press("/")
  expect tab.is_focused("Find a person")
}

test "clicking and typing at random breaks nothing" {
  set_time_limit(120s)
  open_tab("/").run_random_steps(80)
}
