import test_tabs { css, open_tab }
import ./examples { Example }
import ./page_helpers { open_example }

with test_tabs

test "a link carries the whole study to another browser" {
  set_time_limit(120s)
  tab = open_tab("/")
  open_example(tab, each(Example.river, Example.whole_hand))
  tab.click("Share")
  (_, some(fragment)) = (tab.copied() else "").cut('#') else panic("no link was copied")
  friend = open_tab("/#{fragment}", browser: "friend")
  expect friend.texts(css("main")) == tab.texts(css("main"))
}
