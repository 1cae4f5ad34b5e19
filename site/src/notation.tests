import ./cards { rank_letter }

fn tidy(text: Str) -> Text {
  combos = Set.of(read_range(text))
  write_range(combo => combos.has(combo))
}

test "each form stands for the right number of combinations" {
  sizes = [
    ("", 0),
    ("QQ", 6),
    ("AKs", 4),
    ("AKo", 12),
    ("AK", 16),
    ("AhKh", 1),
    ("TT+", 30),
    ("K9s+", 16),
    ("AQ+", 32),
    ("A5s-A2s", 16),
    ("22-44", 18),
    ("T9s-65s", 20),
    ("KQ-KT", 48),
    ("22+ A2+ K2+ Q2+ J2+ T2+ 92+ 82+ 72+ 62+ 52+ 42+ 32", 1326),
  ]
  for (text, size) in sizes { expect read_range(text).size == size }
}

test "a plus after two adjacent ranks takes in the higher connectors" {
  sizes = [("76s+", 32), ("T9o+", 60), ("KQ+", 32), ("AKs+", 4), ("86s+", 8), ("K9s+", 16)]
  for (text, size) in sizes { expect read_range(text).size == size }
}

// The hands that a player would list for a plus, a step at a time.
fn spelled_out(high: Int, low: Int, suffix: Str) -> Text {
  var names = List<Text>(), first = high, second = low
  while first <= ace {
    names.push("{rank_letter(first)}{rank_letter(second)}{suffix}")
    second += 1
    if high - low <= 1 { first += 1 } else if second == first { break }
  }

  names.join(" ")
}

test "every hand with a plus stands for the hands that a player would list" {
  for high in 2..=ace {
    for low in 2..=high {
      for suffix in ["", "s", "o"] {
        if high == low and suffix != "" { continue }
        expected = tidy(spelled_out(high, low, suffix))
        expect tidy("{rank_letter(high)}{rank_letter(low)}{suffix}+") == expected
        expect tidy("{rank_letter(low)}{rank_letter(high)}{suffix}+") == expected
      }
    }
  }
}

// Tools differ on what "76s+" means, so the page's own text mustn't depend on it.
test "connectors are written one by one, and never with a plus" {
  for suffix in ["s", "o"] {
    for low in 2..ace {
      names = spelled_out(low + 1, low, suffix)
      expect tidy(names) == names.words().list().reversed().join(", ")
    }
  }
}

test "a range is written in its shortest runs" {
  expect tidy("qq,KK\nAA  kas, 55 44") == "QQ+, 55-44, AKs"
  expect tidy("T9s-87s, 9dAh, KJ+") == "KJs+, T9s, 98s, 87s, KJo+, Ah9d"
  expect tidy("AsKs AhKh AdKd AcKc AcKc") == "AKs"
}

test "a run takes the cells in line between its ends, and no others" {
  expect tidy("J9s-75s") == "J9s, T8s, 97s, 86s, 75s"
  expect tidy("63-85") == "85s, 74s, 63s, 85o, 74o, 63o"
  expect tidy("K7o-K9o") == tidy("K9o K8o K7o")
}

test "a word that isn't a hand is named" {
  word = each(
    "A",
    "AAs",
    "AKx",
    "AhAh",
    "Ah",
    "AhKhQh",
    "1010",
    "+",
    "AK++",
    "22-",
    "A5s-A2o",
    "AKs-72s",
    "AK-AQs",
    "A♥",
    "AK♥",
    "AA:0.5",
  )
  expect (read_range("KK, {word}").size.with_commas() catch e { e.word }) == word
}

test "any range reads back as it was written" (
  cells: List<Cell>,
  loose: List<Combo>,
  is_inverted: Bool,
) {
  picked = Set.of(cells.flat_map(cell => cell.combos()) + loose)
  text = write_range(combo => picked.has(combo) != is_inverted)
  expected = combos.all_combos().filter(combo => picked.has(combo) != is_inverted)
  expect read_range(text).sorted_by(combo => combo.id()) == expected
}
