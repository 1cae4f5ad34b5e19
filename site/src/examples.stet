// Studies to start from. Each is made up to show one idea, and none is a solver's advice.
import format { Flat }
import ./chart_text { ChartText }
import ./study { Study, Written, WrittenPlan }

pub table Example | title: Str                  | lesson: Str {
  bare_calls      | "Raising every good hand"   | "That leaves the calls with nothing strong."
  bluffs          | "A raise that's all bluff"  | "The sets only call, so a raise is always a draw."
  low_flop        | "Big cards on a low flop"   | "The straights and sets all belong to the calls."
  river           | "The flush comes in"        | "How much of the range beats top two pair?"
  button          | "Opening from the button"   | "No cards yet. Deal flops and see how it fares."
  whole_hand      | "From preflop to the river" | "Only big hands and missed draws get to the end."
}

pub fn Example.study(self) -> Study { @written().study() else panic("an example can't be read") }

fn Example.written(self) -> Written {
  match self {
    :bare_calls => Written {
      board: "Qh9h8c",
      ranges: Flat(ChartText {
        raise: "QQ+, 99-88, AQ, KQ, Q6s+, QTo+, JT, 98s",
        call: "JJ-TT, AJ-AT, KJ-KT, A9s-A8s, K9s-K8s, J9s-J7s, T7s+, T9o, 97s, 87s-86s, 76s, 65s, AhKh, Ah7h, Ah6h, Ah5h, Ah4h, Ah3h, Ah2h, Kh7h, Kh6h, Kh5h, 5h4h",
        fold: "77-22, AK, A7s-A2s, K7s-K5s, 54s",
      }),
    }
    :bluffs => Written {
      board: "Ks7d6d",
      ranges: Flat(ChartText {
        raise: "T8s+, 98, 85s, 54s, AdQd, AdJd, AdTd, Ad5d, Ad4d, QdJd, QdTd, JdTd",
        call: "66+, AK, K9s+, KJo+, A7s, 87s, 76s",
        fold: "55-22, A2s+, ATo+, QTs+, QJo, JTs",
      }),
    }
    :low_flop => Written {
      board: "7s6s5d",
      ranges: Flat(ChartText {
        raise: "TT+, AJs+, KQs, AQo+, A5s-A4s",
        call: "99-22, ATs-A6s, KTs+, QTs+, JTs-43s, J9s-86s",
        fold: "AJo-ATo, KJo+, QJo, A3s-A2s, K9s, Q9s",
      }),
    }
    :river => Written {
      board: "AcJc6d3s9c",
      opponent: "AhJd",
      ranges: Flat(ChartText {
        raise: "KcQc, KcTc, QcTc, Tc8c, 8c7c, 7c6c, 6c5c, 5c4c",
        call: "AA, JJ, 99, 66, 33, A2s+, ATo+, J9s",
        fold: "KK-QQ, TT, KT+, QT+, JTs, 76s, 65s",
      }),
    }
    :button => Written {
      ranges: Flat(ChartText {
        raise: "22+, A2s+, K2s+, Q4s+, J6s+, T6s+, 96s+, 85s+, 75s+, 64s+, 54s, A3o+, K8o+, Q9o+, J9o+, T8o+, 98o",
      }),
    }
    :whole_hand => Written {
      board: "Ks9h4h2c7d",
      plans: [
        WrittenPlan {
          stage: :preflop,
          followed: :raises,
          ranges: Flat(ChartText {
            raise: "66+, ATs+, A5s-A4s, KTs+, QTs+, JTs-98s, AJo+, KQo",
            call: "55-22, A9s-A6s, 87s, 76s",
            fold: "A3s-A2s, K9s, ATo, KJo, QJo",
          }),
        },
        WrittenPlan {
          stage: :flop,
          followed: :both,
          ranges: Flat(ChartText {
            raise: "KK+, 99, AK, KQ, QTs+, JTs, AhQh, AhJh, AhTh, Ah5h",
            call: "QQ-TT, AQ, A4s, KJs-KTs, T9s, 98s",
            fold: "88-66, AJ, ATs, A5s",
          }),
        },
        WrittenPlan {
          stage: :turn,
          followed: :raises,
          ranges: Flat(ChartText {
            raise: "KK+, 99, AK, QTs+, JTs, AhQh, AhJh, AhTh, Ah5h",
            call: "QQ-JJ, KTs+, KQo",
            fold: "TT, AQ, A4s, T9s, 98s",
          }),
        },
      ],
      ranges: Flat(ChartText {
        raise: "KK+, 99, AKs, QTs, JTs",
        call: "AKo",
        fold: "QJs, AhQh, AhJh, AhTh, Ah5h",
      }),
    }
  }
}
