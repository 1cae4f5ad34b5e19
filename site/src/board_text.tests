import ./helpers { places_of }

expect write_board(places_of("Khxx4sTd")) == "Kh xx 4s Td" and write_board([]) == ""

test "a board is read however it's spaced, and in either case" {
  (text, codes) = each(
    ("[Kh 9h 4s] [Ah]", "Kh9h4sAh"),
    ("kh,9H 4s 10d2c", "Kh9h4sTd2c"),
    ("[10S,10h][tD]10c", "TsThTdTc"),
    (" xxKh\tXX\u{a0}4s, xx\n", "xxKhxx4sxx"),
    ("", ""),
    (" [ ] , ", ""),
  )

  expect read_board(text) == places_of(codes)
}

test "the first thing that isn't a card is named" {
  (text, code) = each(
    ("Kh 9h 4", "4"),
    ("[Kh 9h 4]", "4"),
    ("Kh9z4z", "9z"),
    ("K h", "K"),
    ("hK", "hK"),
    ("1 0d", "1"),
    ("1d", "1d"),
    ("10", "10"),
    ("100d", "100"),
    ("10x", "10x"),
    ("Kx", "Kx"),
    ("xxx", "x"),
    ("K♥", "K♥"),
    ("Kh; 9h", ";"),
  )

  expect read_board(text) fails UnknownCard { code }
}

test "a board reads back as it was written" (places: List<Card?>) {
  expect read_board(write_board(places)) == places
}

table Spacing | text: Str {
  nothing     | ""
  space       | " "
  comma       | ", "
  brackets    | "] ["
}

test "each place may be spelled and spaced in its own way" (
  typed: List<(Card?, Spacing, Bool, Bool)>,
) {
  var text = ""
  for (place, spacing, is_upper, has_digits) in typed {
    code = place_code(place).replace("T", if has_digits { "10" } else { "T" })
    text += spacing.text + if is_upper { code.upper_ascii() } else { code.lower_ascii() }
  }

  expect read_board(text) == typed.map(entry => entry.0)
}
