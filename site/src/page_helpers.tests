import test_tabs { BrowserTab, css }
import ./helpers { cards_of }

// The combinations that raise, call and fold.
pub fn painted_counts(tab: BrowserTab) -> List<Text> { tab.texts(css(".tools small")) }

pub fn painted_cells(tab: BrowserTab) -> Text { tab.texts(css(".cell.painted b")).join(" ") }

pub fn pick_cards(tab: BrowserTab, codes: Str) {
  for card in cards_of(codes) { tab.click(card.name()) }
}
