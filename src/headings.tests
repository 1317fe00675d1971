import ./grid { Hints }
import ./samples { read_sheet, verdicts }

const even_row = """
  Ann Abbott              Bo Bashir
  14 Mill Ln              9 Orchard Ct
  Salem OR 97301          Salem OR 97301
  """

const tall_row = """
  Cy Castillo             Di Dunn
  Fox Farms               57 Pine St
  220 Ferry St            Salem OR 97302
  Salem OR 97302
  """

const two_rows = "{even_row}\n\n\n\n{tall_row}\n\n\n"

const two_more_rows = """
  Ed Eriksen              Flo Fujita
  66 Union St             12 High St
  Keizer OR 97303         Keizer OR 97303



  Gus Greer               Hal Holt
  75 State St             8 Ash Ave
  Turner OR 97392         Turner OR 97392




  """

test "a heading directly above a short list isn't mailed" {
  sheet: List<Text> = ["Planning Division", two_rows]
  hints = each(Hints {}, Hints { column_starts: [0, 24], row_pitch: 7 })
  expect verdicts(sheet, hints) == "page_edge ok ok ok"
  expect read_sheet(sheet, hints)[0].address.lines
    == ["Planning Division", "Ann Abbott", "14 Mill Ln", "Salem OR 97301"]
}

test "nor is it on a last page that has one label" {
  pages: List<Text> = [two_rows, two_more_rows, "Ivy Ito\n3 Oak St\nTurner OR 97392"]
  expect verdicts([pages.map(page => "Planning Division\n{page}").join("\u{c}")])
    == "page_edge ok ok ok page_edge ok ok ok page_edge"
}

test "a footer doesn't end the label above it" {
  expect verdicts([even_row, "", tall_row, "Case 98-114"]) == "ok ok page_edge ok"
}

test "a footer doesn't begin the label below it" {
  expect verdicts([two_rows, "Case 98-114", two_more_rows, "Case 98-114"])
    == "ok ok ok ok page_edge ok ok ok fragment"
}
