import ./board_text { UnknownCard }
import ./combos { Cell }
import ./helpers { cards_of, chart_of, known_of, study_of }
import ./known { Misfit }
import ./notation { read_range }

test "a study reads back as it was saved" (
  cells: List<(Cell, Paint)>,
  suits: List<(Combo, Paint)>,
) {
  var study = Study { known: known_of("2cAsTh", opponent: "7d") }
  for (cell, paint) in cells { study.chart.paint(cell.combos(), paint) }
  for (combo, paint) in suits { study.chart.paint([combo], paint) }
  expect json.try_decode<Study>(json.encode(study)) == study
}

test "a study that was saved before there were streets is one chart" {
  saved = `{"raise":"AA","call":"KK","fold":"22","board":"Kh9h4s","opponent":"As"}`
  expect json.try_decode<Study>(saved)
    == Study { chart: chart_of("AA", "KK", "22"), known: known_of("Kh9h4s", opponent: "As") }
}

// Studies that people have saved depend on these names.
test "streets are saved with their remembered paint, and the board with its gap" {
  saved = `{"call":"KK","board":"xx9h","plans":[{"stage":"flop","followed":"both","raise":"AA"}]}`
  study = Study {
    plans: [Plan { stage: :flop, followed: :both, chart: chart_of("AA") }],
    chart: chart_of("", call: "KK"),
    known: known_of("xx9h"),
  }

  expect json.try_decode<Study>(saved) == study
  expect json.try_decode<Study>(json.encode(study)) == study
}

// The last street's stage, and whether it can be followed, after a plan of that stage.
fn last_street(before: Stage?, board: Str) -> (Stage, Bool) {
  var study = Study { known: known_of(board) }
  if before is some(stage) {
    study.plans = [Plan { stage, followed: :both, chart: Chart() }]
  }

  (study.stage(study.last()), study.can_follow())
}

test last_street {
  none, ""             => (:preflop, true)
  none, "Kh9h"         => (:flop, false)
  none, "Kh9h4s"       => (:flop, true)
  none, "Kh9h4sAh"     => (:turn, true)
  none, "Khxx4sAh"     => (:turn, false)
  none, "Kh9h4sxx2c"   => (:river, false)
  none, "Kh9h4sAh2c"   => (:river, false)
  :preflop, ""         => (:flop, false)
  :preflop, "Kh9h4sAh" => (:turn, true)
  :flop, ""            => (:turn, false)
  :flop, "Kh9h4s"      => (:turn, false)
  :flop, "Kh9h4sAh"    => (:turn, true)
  :turn, "Kh9h4s"      => (:river, false)
  :turn, "Kh9h4sAh"    => (:river, false)
}

test "an earlier street knows its own places and the opponent, and the last knows everything" {
  study = study_of("preflop/both////flop/both///////2c/Khxx4sAh3d")
  expect [0, 1, 2].map(index => study.street(index).known)
    == [known_of("", "2c"), known_of("Khxx4s", "2c"), study.known]
}

test "paint and text reach only what arrives, and leave what's remembered" {
  var study = study_of("preflop/raises/AA/KK+//QQ////")
  if each(true, false) {
    study.paint(1, read_range("JJ+"), :call)
  } else {
    study.copy_changes(1, chart_of("QQ"), chart_of("", call: "JJ+"))
  }

  expect study == study_of("preflop/raises/AA/KK//QQ/AA///")
}

test "a change to the opponent, or none at all, is seen on the street that's open" {
  before = study_of("preflop/both////flop/both////////Kh9h4s")
  after = Study { ..before, known: known_of("Kh9h4s", opponent: each("", "As")) }
  expect [0, 1, 2].map(open => after.changed_street(before, open)) == [0, 1, 2]
}

test "a change to several streets, as when a visit is kept, is seen on the latest of them" {
  before = study_of("preflop/both////flop/both////////")
  expect study_of("preflop/calls////flop/calls////////").changed_street(before, 0) == 1
  expect study_of("preflop/calls////flop/both////AA////").changed_street(before, 0) == 2
}

test "dropping a street forgets its paint, and the only one stays" {
  var study = study_of("preflop/raises/AA/////AA//Kh9h4s")
  for _ in 0..2 {
    study.drop_last()
    expect study == study_of("AA////Kh9h4s")
  }

  study.follow(:both)
  expect study == study_of("flop/both/AA///////Kh9h4s")
}

const every_street = "preflop/both/AA,KK///flop/both/AA/KK//turn/raises/AA//KK//AA//AsKs/Kh9h4sAh2c"

fn typed_into(take study: Study, index: Int, text: Str, shown: Known? = none) -> Study {
  var draft = BoardDraft(shown else study.street(index).known)
  draft.text = text
  study.type_board(index, draft)
  study
}

test "a typed board replaces the street's own places, and nothing else" {
  (index, text, board) = each(
    (1, "Qd 7c 2s", "Qd7c2sAh2c"),
    (1, "4s Kh", "4sKhxxAh2c"),
    (1, "", "xxxxxxAh2c"),
    (2, "Ah xx Kh 9h", "AhxxKh9h2c"),
    (2, "Kh 9h 4s", "Kh9h4sxx2c"),
    (3, "2c Ah 4s 9h Kh", "2cAh4s9hKh"),
    (3, "xx 9h xx", "xx9h"),
    (3, "", ""),
  )

  study = study_of(every_street)
  expect typed_into(study, index, text) == Study { ..study, known: known_of(board, "AsKs") }
}

test "a typed board is refused if it's too long, or would have a card known twice" {
  study = study_of(every_street)
  [queen, turn, river, held] = cards_of("QdAh2cKs") else panic("those are four cards")
  expect typed_into(study, 1, each("Qd 7c 2s 3d", "Kh 9h 4s xx")) fails Misfit.too_many(3)
  expect typed_into(study, 2, "Kh 9h 4s Ah 2c") fails Misfit.too_many(4)
  expect typed_into(study, 3, "Kh 9h 4s Ah 2c 3c") fails Misfit.too_many(5)
  expect typed_into(study, 1, "Qd xx qD") fails Misfit.twice(queen)
  expect typed_into(study, 1, "Kh 9h Ah") fails Misfit.later(turn)
  expect typed_into(study, 2, "2c") fails Misfit.later(river)
  expect typed_into(study, 3, "Qd Ks") fails Misfit.opponents(held)
  expect typed_into(study, 3, "Qd K") fails UnknownCard { code: "K" }
}

test "a box whose cards weren't changed leaves the board alone, even if they no longer fit" {
  study = study_of(every_street)
  (index, shown, text) = each(
    (3, "Qd7c2s", "[qd,7C 2s] xx xx"),
    (3, "", "xx"),
    (3, "Ks", "Ks"),
    (1, "Kh9h4sAh", "Kh 9h 4s Ah"),
  )

  expect typed_into(study, index, text, shown: known_of(shown)) == study
}

test "an earlier preflop takes no board" {
  study = study_of(every_street)
  expect typed_into(study, 0, each("Qd", "nonsense")) == study
}
