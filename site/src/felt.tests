import test_tabs { BrowserTab, css }
import ./page_helpers {
  board_places, board_size, open_blank_study, opponent, painted_counts, pick_cards,
}

with test_tabs

fn combos_left(tab: BrowserTab) -> Int {
  tab.texts(css(".cell small")).filter_map(text => text.to_int()).sum()
}

test "a known card takes its combinations out of the counts, until it's taken back" {
  tab = open_blank_study()
  tab.press_in("AA", "enter")
  pick_cards(tab, "AsAh7d")
  expect board_places(tab) == ["A ♠", "A ♥", "7 ♦", "turn", "river"]
  expect combos_left(tab) == 1176 and painted_counts(tab) == ["1", "0", "0"]
  pick_cards(tab, "Ad")
  expect tab.texts(css(".cell.blocked b")) == ["AA"]
  tab.click("Take back the ace of spades")
  pick_cards(tab, "Ah")
  expect board_places(tab) == ["flop", "flop", "7 ♦", "A ♦", "river"]
    and painted_counts(tab) == ["3", "0", "0"]
  tab.click("Clear board")
  expect combos_left(tab) == 1326 and painted_counts(tab) == ["6", "0", "0"]
}

test "the opponent takes two cards, and the picks then go back to the board" {
  tab = open_blank_study()
  tab.click("Pick opponent card 1")
  pick_cards(tab, "AsKs2c")
  expect opponent(tab) == ["A ♠", "K ♠"]
    and board_places(tab) == ["2 ♣", "flop", "flop", "turn", "river"]
  expect combos_left(tab) == 1176
}

test "a sixth board card is refused, with a reason" {
  tab = open_blank_study()
  pick_cards(tab, "2c3c4c5c6c7c")
  expect board_places(tab) == ["2 ♣", "3 ♣", "4 ♣", "5 ♣", "6 ♣"]
  expect tab.has_text(css(".toast"), "no room")
}

test "the dealer goes a street at a time, and then starts over" {
  tab = open_blank_study()
  pick_cards(tab, "As")
  for (button, size) in [("Deal flop", 3), ("Deal turn", 4), ("Deal river", 5), ("New flop", 3)] {
    expect board_places(tab)[0] == "A ♠"
    tab.click(button)
    expect board_size(tab) == size
  }
}

test "a board card that's taken back leaves a gap, which outlasts a reload and takes the next pick" {
  tab = open_blank_study()
  pick_cards(tab, "Kh9h4sAh")
  tab.click("Take back the 9 of hearts")
  tab.reload()
  expect board_places(tab) == ["K ♥", "flop", "4 ♠", "A ♥", "river"] and combos_left(tab) == 1176
  expect tab.attribute(css(".slot.next"), "aria-label") == "Pick board card 2"
  pick_cards(tab, "2h")
  expect board_places(tab) == ["K ♥", "2 ♥", "4 ♠", "A ♥", "river"]
}

test "the dealer fills gaps a street at a time, and moves no card" {
  tab = open_blank_study()
  pick_cards(tab, "Kh9h4sAh2c")
  pick_cards(tab, "Kh4sAh")
  tab.click("Deal flop")
  expect board_size(tab) == 4 and board_places(tab)[3] == "turn"
  tab.click("Deal turn")
  expect board_places(tab)[1] == "9 ♥"
    and board_places(tab)[4] == "2 ♣"
    and tab.is_visible("New flop")
}

test "the dealer doesn't keep dealing the same flop" {
  tab = open_blank_study()
  tab.click("Deal flop")
  first = board_places(tab)
  tab.click("Clear board")
  tab.click("Deal flop")
  expect board_size(tab) == 3 and board_places(tab) != first
}

test "the arrows move about the deck, and stop at its edges" {
  tab = open_blank_study()
  tab.focus("king of spades")
  for key in ["up", "down", "enter", "left", "left", "enter"] { tab.press(key) }
  expect board_places(tab) == ["K ♥", "A ♥", "flop", "turn", "river"]
  tab.focus("3 of diamonds")
  for key in ["right", "right", "down", "down", "enter", "up", "enter"] { tab.press(key) }
  expect board_places(tab) == ["K ♥", "A ♥", "2 ♣", "2 ♦", "river"]
}

test "the next pick replaces an opponent's card that was taken back" {
  tab = open_blank_study()
  tab.click("Pick opponent card 1")
  pick_cards(tab, "AsKs2c")
  tab.click("Take back the king of spades")
  pick_cards(tab, "Qd")
  expect opponent(tab) == ["A ♠", "Q ♦"]
    and board_places(tab) == ["2 ♣", "flop", "flop", "turn", "river"]
}

test "the opponent's cards stay, and still block, while the board is dealt and cleared" {
  tab = open_blank_study()
  tab.click("Pick opponent card 1")
  pick_cards(tab, "AsKs")
  unseen_after = [
    ("Deal flop", 47), ("Deal turn", 46), ("Deal river", 45), ("New flop", 47), ("Clear board", 50),
  ]
  for (button, unseen) in unseen_after {
    tab.click(button)
    expect opponent(tab) == ["A ♠", "K ♠"] and combos_left(tab) == unseen * (unseen - 1) / 2
  }
}
