import test_tabs { css }
import ../helpers { at_x, open_with }
import ../rules/mailing { Mailing }
import ../rules/reminder { reminder }

with test_tabs

test "everyone on any list has a row that says where they went and why" {
  tab = open_with(Mailing {
    ..reminder(at_x("d c b a"), replied: at_x("b e")),
    never_send: at_x("c"),
    limit: 1,
  })

  tab.click("Everyone 5")
  expect tab.texts(css("tbody td")).chunks(4).list().map(row => row.join("|")) == [
    "a@x.io|In|2|Added by “Invited”",
    "b@x.io|Out||Subtracted by “Replied”",
    "c@x.io|Out||On the never-send list",
    "d@x.io|In|1|Added by “Invited”",
    "e@x.io|Out||Not added by any step",
  ]
  tab.click("a@x.io")
  expect tab.is_visible("In batch 2")
}
