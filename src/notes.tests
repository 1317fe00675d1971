import ./grid { Hints }
import ./model { records_of }
import ./samples { read_sheet, verdicts }

const first_row = """
  Ann Abbott            Bob Baker
  14 Mill Ln            220 Oak St
  Salem OR 97301        Keizer OR 97303
  """

const second_row = """
  Cy Cole               Di Dunn
  9 Ash Ave             66 Union St
  Turner OR 97392       Salem OR 97304
  """

const third_row = """
  Ed Eng                Flo Fujita
  12 High St            301 Pine St
  Salem OR 97302        Turner OR 97392
  """

const first_permits = "Permit 1001           Permit 1002"
const second_permits = "Permit 1003           Permit 1004"

fn with_or_without_grid(row_pitch: Int) -> Hints {
  each(Hints {}, Hints { column_starts: [0, 22], row_pitch })
}

test "in a file that begins with names and ends with permits, each label has the one below it" {
  sheet = [first_row, "", first_permits, second_row, "", second_permits]
  readings = read_sheet(sheet, with_or_without_grid(5))
  expect readings.map(reading => reading.address.place.line) == [1, 1, 6, 6]
  expect records_of(readings) == [
    ["Ann Abbott", "14 Mill Ln", "Salem OR 97301", "Permit 1001"],
    ["Bob Baker", "220 Oak St", "Keizer OR 97303", "Permit 1002"],
    ["Cy Cole", "9 Ash Ave", "Turner OR 97392", "Permit 1003"],
    ["Di Dunn", "66 Union St", "Salem OR 97304", "Permit 1004"],
  ]
}

test "a note between one label's town and the next one's name sets both aside" {
  sheet = [first_row, "", "Attn: Jo Webb", second_row, "\n", third_row]
  readings = read_sheet(sheet, with_or_without_grid(5))
  expect readings.size == 6
  expect records_of(readings).map(lines => lines[0])
    == ["Bob Baker", "Di Dunn", "Ed Eng", "Flo Fujita"]
}

test "a note that touches nothing is set aside with the label in whose row it is" {
  sheet = [first_row, "\n\n", second_row, "", "Attn: Jo Webb", "", third_row]
  readings = read_sheet(sheet, with_or_without_grid(6))
  expect readings.map(reading => reading.doubt is none) == [true, true, false, true, true, true]
  expect readings[2].address.lines == ["Cy Cole", "9 Ash Ave", "Turner OR 97392", "Attn: Jo Webb"]
}
