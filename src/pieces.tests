import ./printout

test "a word stays whole, in the column where it begins" {
  line = printout.read(" 1  Long Boulevard45 Oak")[0]
  expect split(line, [2, 12, 30]).pieces.map(piece => "{piece?.text else "-"}")
    == ["1  Long Boulevard45", "Oak", "-"]
}
