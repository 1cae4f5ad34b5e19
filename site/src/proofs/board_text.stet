part of board_text

// Each place has two letters, and there's one space between each and the next.
spec fn spells(text: [u8], places: [Card?]) -> Bool {
  text.size == max(0, 3 * places.size - 1) and every i, place in places {
    text[3 * i] == place_code(place)[0]
      and text[3 * i + 1] == place_code(place)[1]
      and (i == 0 or text[3 * i - 1] == ' ')
  }
}

proof fn code_reads_back(place: Card?) {
  claim read_place(place_code(place)) returns found and found == place
}
