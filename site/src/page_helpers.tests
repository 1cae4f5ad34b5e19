import json
import test_tabs { BrowserTab, css, open_blank_tab }
import ./examples { Example }
import ./helpers { cards_of, study_of }
import ./study { Study }

// Studies that people have saved depend on this key.
pub const save_key = "poker-range-study"

// The page would write this at more length, so even saving the same study again would show.
pub const deuces_save = `{"raise":"22"}`
pub const damaged_save = `{"raise":"QQ+, AKs, AKo","call":"99, 87s`

pub fn saved_text(tab: BrowserTab) -> Text? { tab.stored(:local, save_key) }

// An open page takes this for another tab's doing.
pub fn overwrite_save(tab: BrowserTab, text: Str) { tab.store(:local, save_key, text) }

pub fn open_with_save(text: Str, address: Str = "/") -> BrowserTab {
  tab = open_blank_tab()
  overwrite_save(tab, text)
  tab.visit(address)
  tab
}

pub fn open_own_study(link: Str) -> BrowserTab { open_with_save(json.encode(study_of(link))) }
pub fn open_blank_study() -> BrowserTab { open_with_save(`{}`) }

// The combinations that raise, call and fold.
pub fn painted_counts(tab: BrowserTab) -> List<Text> { tab.texts(css(".tools small")) }

pub fn painted_cells(tab: BrowserTab) -> Text { tab.texts(css(".cell.painted b")).join(" ") }

pub fn pick_cards(tab: BrowserTab, codes: Str) {
  for card in cards_of(codes) { tab.click(card.name()) }
}

// Paints by keyboard, which needs no layout.
pub fn paint_cells(tab: BrowserTab, tool: Str, cells: Str) {
  tab.click("{tool} tool")
  for cell in cells.words() { tab.press_in(cell, "enter") }
}

// A range that's small enough to count by hand, on K♥ 9♥ 4♠.
pub fn set_up_small_study(tab: BrowserTab) {
  paint_cells(tab, "Raise", "AA KK AKs")
  paint_cells(tab, "Call", "QJs 33")
  paint_cells(tab, "Fold", "T9s 72o")
  pick_cards(tab, "Kh9h4s")
}

pub fn rows(tab: BrowserTab, table: Str) -> List<Text> { tab.texts(css(".{table} tbody tr")) }

pub fn open_example(tab: BrowserTab, example: Example) {
  tab.click("Examples")
  tab.click(css("[role=menuitem] b", text: example.title))
}

// Each of the board's five places, as its card or else as its name.
pub fn board_places(tab: BrowserTab) -> List<Text> { tab.texts(css(".zone-board .slot")) }

pub const no_board: List<Text> = ["flop", "flop", "flop", "turn", "river"]

pub fn board_size(tab: BrowserTab) -> Int {
  board_places(tab).count(shown => not no_board.has(shown))
}

pub fn paint_by_text(tab: BrowserTab, raise: Str, call: Str = "", fold: Str = "") {
  tab.click("Text")
  tab.type("Raise range", raise)
  tab.type("Call range", call)
  tab.type("Fold range", fold)
  tab.click("Paint the chart")
}

// Each street's name and the size of its range.
pub fn streets(tab: BrowserTab) -> Text { tab.texts(css("[role=tab] .name")).join(", ") }

pub fn open_street(tab: BrowserTab, name: Str) { tab.click(css("[role=tab] b", text: name)) }
pub fn shown_street(tab: BrowserTab) -> Text { tab.texts(css("[aria-selected=true] b")).join("") }

// The open street's Raise, Call, Fold, Range and Chart.
pub fn totals(tab: BrowserTab) -> Text { tab.texts(css(".hands tr:last-child .count")).join(" ") }

// Raise 27, Call 7 and Fold 6, on K♥ 9♥ 4♠.
pub const one_flop = "QQ+,AK/99,87s/22//Kh9h4s"

// The preflop and flop plans are followed to the turn of K♥ 9♥ 4♠ A♥, where AA raises.
pub const three_streets =
  "preflop/both/QQ+,AK/99,87s/22/flop/calls/KK,99/AA,AK,8h7h/QQ,87s/AA////Kh9h4sAh"

pub fn saved_study(tab: BrowserTab) -> Study {
  json.try_decode<Study>(saved_text(tab) else "") else panic("no study is saved")
}

pub fn is_a_visit(tab: BrowserTab) -> Bool {
  parts = ["This isn't your saved study.", "Keep as mine", "Back to mine"]
  shown = parts.count(part => tab.is_visible(part))
  if 0 < shown < parts.size { panic("only part of the notice shows") }
  shown > 0
}

pub fn says_unreadable(tab: BrowserTab) -> Bool {
  tab.is_visible("Your saved study couldn't be read. This is an example.")
}

pub fn board_box(tab: BrowserTab) -> Text {
  tab.click("Text")
  text = tab.value("Board")
  tab.click("Cancel")
  text
}

pub fn opponent(tab: BrowserTab) -> List<Text> { tab.texts(css(".zone-opponent .face")) }

pub fn type_board(tab: BrowserTab, text: Str) {
  tab.click("Text")
  tab.type("Board", text)
  tab.click("Paint the chart")
}
