// A board as people type it, and as hand histories give it, such as "[Kh 9h 4s] [10d]".
import ./cards { Card, gap_code, place_code, read_card }
import ./known { Known }

pub data UnknownCard { code: Text }

// What's in the Board box, and the cards that it showed at first.
pub type BoardDraft { pub readonly shown: List<Card?>, pub text: Text }

pub fn BoardDraft.new(known: Known) -> BoardDraft {
  BoardDraft { shown: known.dealt_places(), text: write_board(known.dealt_places()) }
}

// It's none if the cards haven't been changed, however they're written. Gaps at the end are no
// change while there's room for them.
pub fn BoardDraft.new_board(self, room: Int) -> List<Card?>? {
  board = read_board(@text)
  is_same = board.starts_with(@shown) and board[@shown.size..].all(place => place is none)
  if is_same and board.size <= max(room, @shown.size) { none } else { board }
}

pub fn write_board(places: [Card?]) -> Text { places.map(place_code).join(" ") }

// There may be any number of places, and the same card may be in several.
pub fn read_board(text: Str) -> List<Card?> {
  var places = List<Card?>(), rest = text
  while rest.next_char() is some(first) {
    if is_separator(first) { continue }
    var code = ""
    code.push_char(first)
    if first == '1' and rest.strip_prefix("0") is some(after) {
      code.add("0")
      rest = after
    }

    if rest.next_char() is some(suit) and not is_separator(suit) { code.push_char(suit) }
    places.push(read_place(code))
  }

  places
}

// Text that's pasted from a web page may have no-break spaces.
fn is_separator(char: Char) -> Bool { char.is_space() or char is ',' | '[' | ']' }

fn read_place(code: Str) -> Card? {
  if code.equals_no_case_ascii(gap_code) { return none }
  card = if code.strip_prefix("10") is some(suit) { read_card("T{suit}") } else { read_card(code) }
  some(card else fail UnknownCard { code })
}
