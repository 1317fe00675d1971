import ./pieces
import ./printout

// Each character of a sketch is a line of a sheet that's one label across: x is a name or a street,
// s is surely a street, T is a town line, u is a country, a period is blank and a slash is a form
// feed.
table sketched_line(mark: Char) -> Str {
  'x'  => "Text\n"
  's'  => "1 Elm St\n"
  'u'  => "USA\n"
  'T'  => "Salem OR 97301\n"
  '/'  => "\u{c}"
  else => "\n"
}

// Returns the pitch and the sketch of each row.
fn rows_of(sketch: Text, given_pitch: Int? = none) -> Text {
  file = sketch.char_list().map(mark => sketched_line(mark)).join("")
  lines = printout.read(file).map(line => pieces.split(line, [0]))
  expected = Expectations {
    has_town_lines: label.has_town_lines(lines),
    is_pitch_given: given_pitch is not none,
  }

  found = likeliest_rows(lines, given_pitch, expected)
  pitch = found.pitch.map(count => "{count}") else "uneven"
  "{pitch}: {found.bands.map(band => sketch[band.top..band.end]).join(" ")}"
}

test "rows repeat at a pitch, across margins and empty rows" {
  expect rows_of("..xxT...xxxT........xxT") == "6: xxT xxxT xxT"
  expect rows_of("xxT..xxT./...xxxT.xxT") == "5: xxT xxT xxxT xxT"
  expect rows_of("xxT.xxT.xxT...xxT.xxT") == "4: xxT xxT xxT xxT xxT"
}

test "a full label is parted from the one below" {
  expect rows_of("xxT.xxxTxxT.xxT") == "4: xxT xxxT xxT xxT"
  expect rows_of("xxx.xxxxxxx.xxx") == "4: xxx xxxx xxx xxx"
  expect rows_of("xxTxxTxxT") == "3: xxT xxT xxT"
  expect rows_of("xsxxsxxsx") == "3: xsx xsx xsx"
  expect rows_of("xxsTuxsTu...........xsTu") == "5: xxsTu xsTu xsTu"
  expect rows_of("xxxxxxxxx", 3) == "3: xxx xxx xxx"
}

test "a blank line inside a label doesn't part it" {
  expect rows_of("xx.T..xx.T..xx.T") == "6: xx.T xx.T xx.T"
  expect rows_of("xx.x..xxxx..xx.x") == "6: xx.x xxxx xx.x"
  expect rows_of("x.xxT.x.xxT.x.xxT") == "6: x.xxT x.xxT x.xxT"
  expect rows_of("x.xxT.x.xxT/x.xxT") == "6: x.xxT x.xxT x.xxT"
  expect rows_of("x.xT") == "4: x.xT"
  expect rows_of("xx.T") == "4: xx.T"
}

test "a blank line inside a label doesn't part it, even where the rows touch" {
  expect rows_of("x.sTx.sTx.sT") == "4: x.sT x.sT x.sT"
  expect rows_of("xxsTx.sTxxsTxxsTx.sT") == "4: xxsT x.sT xxsT xxsT x.sT"
}

test "a heading and a footer stay out of the labels" {
  expect rows_of("x.xxT...xxT...xxT...xxT.x") == "6: x xxT xxT xxT xxT x"
  expect rows_of("x.xx.T..xx.T") == "6: x xx.T xx.T"
  expect rows_of("x.xxxx..xxxx") == "6: x xxxx xxxx"
}

test "rows of uneven height are parted at blank lines" {
  expect rows_of("xxT.xxxxT.xxxT.xT.xxT") == "uneven: xxT xxxxT xxxT xT xxT"
  expect rows_of("") == "uneven: "
}

test "a page's margin doesn't make labels seem to end together" {
  expect rows_of("xsTuxsT....xsTuxsT.") == "4: xsTu xsT xsTu xsT"
  expect rows_of("xsTuxsT.xsT.xsTuxsT....xxsT", 4) == "4: xsTu xsT xsT xsTu xsT xxsT"
}
