// A board as text, in two forms. The Board box takes what people type or paste from a hand history,
// such as "[Kh 9h 4s] [10d]". A save or a link has only the page's own form, such as "Khxx4sTd".
import ./cards { Card, read_card }
import ./known { Known }

part proofs/board_text

pub data UnknownCard { code: Text }

// What's in the Board box, and the cards that it showed at first.
pub type BoardDraft { pub readonly shown: List<Card?>, pub text: Text }
  claim @shown.is_empty() or @shown[@shown.size - 1] is not none

pub fn BoardDraft.new(known: Known) -> BoardDraft {
  claim result.text == write_board(result.shown)
  claim result.shown.size <= 5 and every place, card in known.places {
    card == if place < result.shown.size { result.shown[place] } else { none }
  }

  BoardDraft { shown: known.dealt_places(), text: write_board(known.dealt_places()) }
}

// It's none if the cards haven't been changed, however they're written. Gaps at the end are no
// change while there's room for them.
pub fn BoardDraft.new_board(self, room: Int) -> List<Card?>? {
  claim if @text == write_board(@shown) { succeeds and result is none }
  claim if read_board(@text) returns typed {
    are_same = every place in 0..max(typed.size, @shown.size) {
      (typed.get(place) else none) == (@shown.get(place) else none)
    }

    succeeds
      and result
        == if are_same and typed.size <= max(room, @shown.size) { none } else { some(typed) }
  } else {
    fails
  }

  board = read_board(@text)
  is_same = board.starts_with(@shown) and board[@shown.size..].all(place => place is none)
  if is_same and board.size <= max(room, @shown.size) { none } else { board }
}

const gap_code = "xx"

fn place_code(place: Card?) -> Text { place?.code() else gap_code }

pub fn write_board(places: [Card?]) -> Text {
  claim spells(result, places)

  places.map(place_code).join(" ")
}

// There may be any number of places, and the same card may be in several.
pub fn read_board(text: Str) -> List<Card?> {
  // Whatever is written reads back as the same cards in the same places.
  claim every shown: List<Card?> {
    if text == write_board(shown) { succeeds and result == shown }
  }

  prove every place: Card? {
    read_place(place_code(place)) returns found and found == place
  } by {
    code_reads_back(place)
  }

  var places = List<Card?>(), rest = text
  while rest.next_char() is some(first) {
    invariant rest.size <= text.size and rest == text.bytes[text.size - rest.size..]
    invariant every shown: List<Card?> {
      if spells(text, shown) {
        places.is_prefix_of(shown) and 3 * places.size - (text.size - rest.size) is 0 | 1
      }
    }

    if is_separator(first) { continue }
    code = finish_code(first, edit rest)
    prove every shown: List<Card?> {
      if spells(text, shown) {
        places.size < shown.size
          and code == place_code(shown[places.size])
          and text.size - rest.size == 3 * places.size + 2
      }
    }

    places.push(read_place(code))
  }

  places
}

// Takes what's left of the code that begins with `first`, which a separator may cut short.
fn finish_code(first: Char, edit rest: Str) -> Text {
  claim rest.size <= old rest.size and rest == (old rest.bytes)[old rest.size - rest.size..]
  claim if Int(first) < 128 and first != '1' and (old rest).get(0) is some('a'..='z') {
    result.size == 2
      and result[0] == Int(first)
      and result[1] == (old rest)[0]
      and rest.size == old rest.size - 1
  }

  var code = ""
  code.push_char(first)
  if first == '1' and rest.strip_prefix("0") is some(after) {
    code.add("0")
    rest = after
  }

  if rest.next_char() is some(suit) and not is_separator(suit) { code.push_char(suit) }
  code
}

// Text that's pasted from a web page may have no-break spaces.
fn is_separator(char: Char) -> Bool { char.is_space() or char is ',' | '[' | ']' }

fn read_place(code: Str) -> Card? {
  if code.equals_no_case_ascii(gap_code) { return none }
  card = if code.strip_prefix("10") is some(suit) { read_card("T{suit}") } else { read_card(code) }
  some(card else fail UnknownCard { code })
}

pub fn write_saved_board(places: [Card?]) -> Text { places.map(place_code).join("") }

// This is stricter than `read_board`, since nobody types it and anything else is a sign of damage.
// A card may be in either case, but there are no separators, no "10" and no "XX".
pub fn read_saved_board(text: Str) -> List<Card?>? {
  var places = List<Card?>()
  for code in text.bytes.chunks(2) {
    places.push(if code == gap_code.bytes { none } else { some(try read_card(code)) })
  }

  places
}
