// A study as the part of a link after the "#", such as "study=QQ+,AKs/JJ-99///Kh9h4s".
import ./study { Study, Written }

const prefix = "study="

pub fn write_link(written: Written) -> Text {
  parts = [written.raise, written.call, written.fold, written.opponent, written.board]
  prefix + parts.join("/").replace(" ", "")
}

pub fn read_link(fragment: Str) -> Study? {
  parts = (try fragment.strip_prefix(prefix)).split('/').list()
  [raise, call, fold, opponent, board] = parts else return none
  Written { raise, call, fold, board, opponent }.study()
}
