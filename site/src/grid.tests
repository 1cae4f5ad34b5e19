import test_tabs { css }
import ./page_helpers {
  open_blank_study, open_own_study, painted_cells, painted_counts, three_streets,
}

with test_tabs

test "the cells' counts come to 1,326" {
  tab = open_blank_study()
  counts = tab.texts(css(".cell small"))
  expect counts.size == 169
  expect counts.filter_map(text => text.to_int()).sum() == 1326
}

test "a click paints a cell with the tool that's in hand" {
  tab = open_blank_study()
  for target in ["AA", "AA", "Call tool", "AKs", "Fold tool", "72o"] { tab.click(target) }
  expect painted_counts(tab) == ["6", "4", "12"]
  for target in ["AA", "Erase tool", "72o", "Inspect tool", "AKs", "QQ"] { tab.click(target) }
  expect painted_counts(tab) == ["0", "4", "6"]
  expect painted_cells(tab) == "AA AKs"
}

test "a quick drag paints every cell that it crosses, and stops when it's let go" {
  tab = open_blank_study()
  tab.point_at("AKs", 10, 10)
  tab.pointer_down()
  tab.point_at("ATs", 10, 10)
  tab.pointer_up()
  tab.hover("22")
  expect painted_cells(tab) == "AKs AQs AJs ATs"
}

test "the arrows move about the chart, and Enter paints" {
  tab = open_blank_study()
  tab.focus("AKs")
  for key in ["up", "down", "enter", "end", "right", "enter"] { tab.press(key) }
  expect painted_cells(tab) == "KK K2s"
}

test "a right click paints nothing" {
  tab = open_blank_study()
  tab.right_click("AA")
  tab.click("KK")
  expect painted_cells(tab) == "KK"
}

test "Alt and Left, which is the browser's Back, isn't taken for an arrow" {
  tab = open_blank_study()
  tab.press_in("AKs", "alt+left")
  expect tab.is_focused("AKs")
}

test "after a right click on a cell, the arrows go on from that cell" {
  tab = open_blank_study()
  tab.right_click("QQ")
  expect tab.is_focused("QQ")
  tab.press("right")
  tab.press("enter")
  expect painted_cells(tab) == "QJs"
}

test "the cell that has the focus is the chosen one, however the focus came" {
  set_time_limit(120s)
  way = each("focus", "click", "right click", "enter")
  tab = open_blank_study()
  tab.click("Inspect tool")
  for cell in ["QQ", "72o"] {
    match way {
      "focus" => tab.focus(cell)
      "click" => tab.click(cell)
      "right click" => tab.right_click(cell)
      key => tab.press_in(cell, key)
    }

    expect tab.texts(css(".cell[aria-current=true][tabindex='0'] b")) == [cell]
  }
}

test "a later street's cells tell what's out from what's unpainted and what's blocked" {
  tab = open_own_study("preflop/raises/AA,KK,QhJh//22/KK////AsAhAd")
  expect painted_cells(tab) == "KK" and tab.texts(css(".cell.undecided")) == ["QJs 1"]
  expect tab.texts(css(".cell.blocked")) == ["AA 0"] and tab.count(css(".cell.out")) == 166
  expect tab.texts(css(".cell.some-out:not(.out) b")) == ["QJs"] and tab.texts("22") == ["22 0"]
  expect tab.attribute("QJs", "aria-description") == "1 left: 0 raise, 0 call, 0 fold, 3 out"
}

test "a cell counts those that arrive, unless a Chart total is lit" {
  tab = open_own_study(three_streets)
  tab.click("Range: Flush, 1")
  expect tab.texts(css(".cell.lit")) == ["87s 1/1"] and tab.texts("22") == ["22 0"]
  tab.click("Chart: Flush, 45")
  expect tab.texts("87s") == ["87s 1/4"] and tab.texts("QJs") == ["QJs 1/4"]
  expect tab.texts("22") == ["22 6"]
}
