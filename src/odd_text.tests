// Generates lines out of the characters that mean something in CSV, a spreadsheet or an `original`.

pub table Sign | text: Str {
  letter       | "é"
  digit        | "0"
  comma        | ","
  semicolon    | ";"
  quote        | `"`
  apostrophe   | "'"
  equals       | "="
  minus        | "-"
  bar          | "|"
  gap          | "a  b"
}

pub type Signs = List<Sign> where it.size > 0
pub type OddLines = List<Signs> where it.size > 0

pub fn spell(lines: OddLines) -> List<Text> {
  lines.map(signs => signs.map(sign => sign.text).join(""))
}
