import test_tabs { open_blank_tab }
import ./page_helpers {
  board_size, open_blank_study, open_own_study, paint_cells, painted_cells, painted_counts,
  shown_street, streets, three_streets,
}

with test_tabs

test "Undo takes back a step at a time, and painting the same color twice isn't one" {
  tab = open_blank_study()
  paint_cells(tab, "Call", "AA AA")
  tab.click("Deal flop")
  tab.click("Undo")
  expect board_size(tab) == 0 and painted_cells(tab) == "AA"
  tab.click("Undo")
  expect painted_cells(tab) == "" and tab.is_disabled("Undo")
  tab.click("Redo")
  paint_cells(tab, "Call", "KK")
  expect painted_cells(tab) == "AA KK" and tab.is_disabled("Redo")
}

test "Undo keeps 200 steps" {
  set_time_limit(120s)
  tab = open_blank_study()
  tab.focus("AA")
  for step in 0..201 {
    tab.press(if step % 2 == 0 { "r" } else { "c" })
    tab.press("enter")
  }

  for _ in 0..199 { tab.press("ctrl+z") }
  expect painted_counts(tab) == ["0", "6", "0"]
  tab.click("Undo")
  expect painted_counts(tab) == ["6", "0", "0"] and tab.is_disabled("Undo")
}

test "a stroke is one step, even if it's let go off the chart" {
  tab = open_blank_study()
  tab.click("22")
  tab.point_at("AQo", 10, 10)
  tab.pointer_down()
  tab.point_at("AKo", 10, 10)
  tab.point_at("Raise tool", 10, 10)
  tab.pointer_up()
  tab.hover("77")
  expect painted_cells(tab) == "AA AKo AQo 22"
  tab.click("Undo")
  expect painted_cells(tab) == "22"
}

test "a second finger doesn't disturb a stroke, and a canceled one can be undone" {
  tab = open_blank_tab()
  tab.add_touch_screen()
  tab.visit("/")
  tab.tap("New")
  tab.finger_down("AA", 10, 10)
  tab.finger_down("22", 10, 10, finger: 2)
  tab.finger_up(finger: 2)
  tab.finger_move("AQs", 10, 10)
  tab.cancel_touch()
  expect painted_cells(tab) == "AA AKs AQs"
  tab.click("Undo")
  expect painted_cells(tab) == ""
}

test "one Undo brings back a dropped street, and shows it" {
  tab = open_own_study(three_streets)
  page_helpers.open_street(tab, "Preflop")
  tab.click("Drop last street")
  expect shown_street(tab) == "Preflop"
  tab.click("Undo")
  expect streets(tab) == "Preflop 50, Flop 34, Turn 13" and shown_street(tab) == "Turn"
  expect painted_counts(tab) == ["3", "0", "0"] and tab.is_disabled("Undo")
}

test "Undo and Redo show the street that they change" {
  set_time_limit(120s)

  // A change on the first of these is undone from the second, and then redone from preflop.
  (on, change, from, undone, redone) = each(
    ("Flop", "QQ", "Turn", "Flop", "Flop"),
    ("Turn", "Fold the rest", "Flop", "Turn", "Turn"),
    ("Flop", "Follow both", "Turn", "Flop", "Flop"),
    ("Turn", "Follow calls", "Flop", "Turn", "River"),
    ("Flop", "Deal river", "Flop", "Turn", "River"),
    ("Turn", "Take back the 9 of hearts", "Turn", "Turn", "Flop"),
  )

  tab = open_own_study(three_streets)
  page_helpers.open_street(tab, on)
  tab.press_in(change, "enter")
  page_helpers.open_street(tab, from)
  tab.click("Undo")
  expect shown_street(tab) == undone and tab.is_disabled("Undo")
  page_helpers.open_street(tab, "Preflop")
  tab.click("Redo")
  expect shown_street(tab) == redone
}
