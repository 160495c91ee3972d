import test_tabs { css }
import ../helpers { open_with, reminder }

with test_tabs

test "a paste that follows lines from Windows doesn't cut an address in two" {
  tab = open_with(reminder(""))
  for clip in ["a@firm.com", "b@firm.com\r\nc@firm.com", "d@firm.com"] {
    tab.paste("People in Invited", clip)
  }

  expect tab.texts(css(".person")) == ["a@firm.com", "b@firm.com", "c@firm.com", "d@firm.com"]
}
