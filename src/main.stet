// The labels command. Only this module reads or writes anything.
import cli
import io
import system
import ./corrections { Correction }
import ./grid
import ./mailing { Mailing, ReviewItem }
import ./options { Options, SheetOptions }
import ./order
import ./printer
import ./printout
import ./records
import ./recovery
import ./report
import ./sheet
import ./stock { Position }

const needs_review: u8 = 1
const refused: u8 = 2
const output_lost: u8 = 3

// Only `write` changes a file, and not until the outputs have been compared with the inputs.
claim never uses files except [files.read, write]
claim before write(_, _) { protect_input returned _ }

type Failure { exit_code: u8, message: Text }

// `remarks` are for the user, and say how the addresses were found.
type Recovered { mailing: Mailing, remarks: List<Text> }

type Outcome { output: Text, review: List<ReviewItem>, remarks: List<Text> }

fn refusal(message: Str) -> Failure { Failure { exit_code: refused, message } }

fn bad_corrections(problem: records.Invalid) -> Failure {
  refusal("--corrections: {problem.message}")
}

fn load_corrections(options: Options) -> List<Correction>? {
  claim if succeeds { (result is none) == (options.corrections is none) }
  claim if succeeds and options.corrections is some(file) and result is some(rows) {
    last io.read(path, _) returned contents
      and path == file.path()
      and corrections.read(contents) returns found
      and found == rows
  }

  file = try options.corrections
  contents = io.read(file.path()) catch e { fail refusal("{e}") }
  corrections.read(contents) catch problem { fail bad_corrections(problem) }
}

fn recover(file: [u8], options: Options, marked: List<Correction>?) -> Recovered {
  // This follows the file's words into the labels, and the labels into the records and review
  // items.
  claim if printout.read(file) returns printed {
    spec discovered = grid.discover(printed, options.hints())
    spec labels = discovered.occupied_labels()
    spec read = recovery.read_labels(discovered)
    is_permutation(grid.words_on(labels), printed.flat_map(line => line.words))
      and recovery.are_read_from(read, labels, discovered.column_starts)
      and (if marked is none { succeeds and recovery.sorts_out(result.mailing, read) })
  }

  // The corrections are applied to labels whose order and verdicts came from the file alone.
  claim if succeeds and marked is some(rows) and printout.read(file) returns printed {
    spec read = recovery.read_labels(grid.discover(printed, options.hints()))
    spec in_order = order.infer(read, options.order, options.page_length).order.arrange(read)
    corrections.are_sound(rows, in_order)
      and result.mailing == mailing.triage(corrections.apply(rows, in_order))
  }

  lines = printout.read(file) catch problem { fail refusal(problem.message()) }
  layout = grid.discover(lines, options.hints())
  readings = recovery.read_labels(layout)
  finding = order.infer(readings, options.order, options.page_length)
  arranged = finding.order.arrange(readings)
  proof flat_map_same(layout.lines, line => line.words(), lines, line => line.words)
  remarks: List<Text> = [
    report.grid_found(layout),
    report.order_found(finding, options.order is not none),
  ]
  rows = marked else {
    found = mailing.triage(arranged)
    proof recovery.order_is_ignored(found, arranged, readings)
    return Recovered { mailing: found, remarks }
  }

  corrections.check(rows, arranged) catch problem { fail bad_corrections(problem) }
  Recovered {
    mailing: mailing.triage(corrections.apply(rows, arranged)),
    remarks: remarks + [report.corrections_made(rows)],
  }
}

fn load_records(file: [u8]) -> Recovered {
  addresses = records.read(file) catch problem { fail refusal(problem.message) }
  Recovered { mailing: Mailing { records: addresses }, remarks: [] }
}

fn make_records(recovered: Recovered) -> Outcome {
  claim result.output == records.write(recovered.mailing.records)
  claim result.review == recovered.mailing.review

  found = recovered.mailing
  totals = report.totals(found.records.size, "recovered", found.review.size)
  Outcome {
    output: records.write(found.records),
    review: found.review,
    remarks: recovered.remarks + [totals],
  }
}

fn make_sheet(recovered: Recovered, options: SheetOptions) -> Outcome {
  spec paper = options.stock()
  spec addresses = recovered.mailing.records
  spec top = options.top_line?.text
  spec placed = sheet.lay_out(addresses, paper, options.skip, top).placed

  // What fits is printed in order, below any top line. What doesn't is reported without that line,
  // after those that were in doubt.
  claim sheet.are_labels_for(
    placed,
    top,
    addresses.filter(each => sheet.has_room(paper, top, each)),
  )
  claim result.review.map(item => item.address)
    == recovered.mailing.review.map(item => item.address)
      + addresses.filter(each => not sheet.has_room(paper, top, each))

  // In the text that's written, nothing is clipped or pushed along, or lands on a used label.
  claim result.output == printer.file_text(placed, paper)
  claim printer.clips_nothing(placed, paper) and printer.pushes_nothing(placed, paper)
  claim every peeled: Position {
    if paper.has(peeled) and paper.labels_before(peeled) < options.skip {
      printer.leaves_blank(placed, paper, peeled)
    }
  }

  stock = options.stock()
  top_line: Text? = options.top_line?.text
  layout = sheet.lay_out(recovered.mailing.records, stock, options.skip, top_line)
  proof printer.does_no_harm(layout.placed, stock, options.skip)
  review = recovered.mailing.review
    + layout.too_large.map(each => sheet.too_large_item(each, stock, top_line))
  totals = report.totals(layout.placed.size, "laid out", review.size)
  Outcome {
    output: printer.print(layout.placed, stock),
    review,
    remarks: recovered.remarks + [totals],
  }
}

fn refuse_if_same(first: cli.File?, second: cli.File?, message: Str) {
  (some(one), some(other)) = (first, second) else return
  is_same = io.is_same_file(one.path(), other.path()) catch e { fail refusal("{e}") }
  if is_same or one.text() == other.text() { fail refusal(message) }
}

spec fn is_found_apart(input: cli.File?, output: cli.File?) -> Bool {
  if input is some(source) and output is some(file) {
    any io.is_same_file(one, other) returned is_same {
      one == source.path() and other == file.path() and not is_same
    }
  }
}

fn protect_input(input: cli.File?, name: Str, options: Options) {
  claim if succeeds {
    is_found_apart(input, options.out) and is_found_apart(input, options.review)
  }

  refuse_if_same(input, options.out, "--out would overwrite the {name}")
  refuse_if_same(input, options.review, "--review would overwrite the {name}")
}

// The output has been seen not to be an ordinary file, or has been read and had no marks.
spec fn is_found_unmarked(output: cli.File?) -> Bool {
  if output is some(file) {
    (any io.stat(path) returned found { path == file.path() and found?.kind != :file })
      or any io.read(path, _) returned contents {
        path == file.path() and not records.is_marked_up(contents)
      }
  }
}

fn protect_marks(output: cli.File?, option: Str) {
  claim if succeeds { is_found_unmarked(output) }

  file = output else return
  is_marked = is_marked_up(file.path()) catch e {
    fail refusal("can't tell whether {option} would overwrite a marked-up file: {e}")
  }

  if is_marked {
    fail refusal("{option} would overwrite a file that has actions marked in it")
  }
}

// Only an ordinary file is read, since a pipe or a terminal would keep the run waiting.
fn is_marked_up(path: Path) -> Bool {
  io.stat(path)?.kind == :file and records.is_marked_up(io.read(path))
}

fn keep_outputs_apart(options: Options) {
  refuse_if_same(options.out, options.review, "--out and --review are the same file")
}

// Writes to standard output if there's no file.
fn write(file: cli.File?, text: Str) {
  claim before io.save_or_print(path, _) { path == file?.path() }
  claim if succeeds { io.save_or_print returned _ }

  io.save_or_print(file?.path(), add => add(text)) catch e {
    fail Failure { exit_code: output_lost, message: "couldn't write {e}" }
  }
}

// The review goes first, so that no list is delivered without word of what's missing from it.
fn deliver(outcome: Outcome, options: Options) {
  claim if succeeds {
    any write(file, text) returned _ { identical(file, options.out) and text == outcome.output }
  }

  claim if succeeds and options.review is not none {
    any write(file, text) returned _ {
      identical(file, options.review) and text == records.write_review(outcome.review)
    }
  }

  keep_outputs_apart(options)
  if options.review is some(file) {
    write(file, records.write_review(outcome.review))

    // Two names for a new file can be seen to be the same only now that it exists.
    keep_outputs_apart(options)
  } else {
    for item in outcome.review { io.print_error(report.review_item(item)) }
  }

  write(options.out, outcome.output)
  for remark in outcome.remarks { io.print_error(remark) }
}

spec fn was_just_read(file: cli.File, contents: [u8]) -> Bool {
  last io.read(path, _) returned bytes and path == file.path() and bytes == contents
}

fn run(options: Options) -> u8 {
  // The file that's written has been found not to be either of those that are read.
  claim before write(file, _) {
    is_found_apart(options.input(), file) and is_found_apart(options.corrections, file)
  }

  claim before write(file, _) { is_found_unmarked(file) }

  // An output is read too, to see whether it's marked up.
  claim before io.read(path, _) {
    path == options.input().path()
      or path == options.corrections?.path()
      or path == options.out?.path()
      or path == options.review?.path()
  }

  // Each step is given just what the one before it returned.
  claim before recover(file, _, _) { was_just_read(options.input(), file) }
  claim before load_records(file) { was_just_read(options.input(), file) }
  claim before recover(_, _, given) { last load_corrections returned rows and rows == given }
  claim before make_records(given) { last recover returned found and identical(found, given) }
  claim before make_sheet(given, _) {
    (last recover returned found and identical(found, given))
      or (last load_records returned loaded and identical(loaded, given))
  }

  claim before deliver(given, _) {
    (last make_records returned list and identical(list, given))
      or (last make_sheet returned print and identical(print, given))
  }

  // No step is given options other than the user's, such as another stock or no --review.
  claim before load_corrections(given) { identical(given, options) }
  claim before recover(_, given, _) { identical(given, options) }
  claim before make_sheet(_, given) { options.command is :sheet(_, asked) and asked == given }
  claim before deliver(_, given) { identical(given, options) }

  // The exit code is 0 only if what was delivered has nothing set aside.
  claim if succeeds {
    any deliver(delivered, _) returned _ { (result == 0) == delivered.review.is_empty() }
  }

  input = options.input()
  protect_input(input, "input", options)
  protect_input(options.corrections, "corrections", options)
  protect_marks(options.out, "--out")
  protect_marks(options.review, "--review")
  marked = load_corrections(options)
  file = io.read(input.path()) catch e { fail refusal("{e}") }
  is_csv = options.command.reads_records()
  recovered = if is_csv { load_records(file) } else { recover(file, options, marked) }
  outcome = match options.command {
    :records(_) => make_records(recovered)
    :sheet(_, sheet_options) => make_sheet(recovered, sheet_options)
  }

  deliver(outcome, options)
  if outcome.review.is_empty() { 0 } else { needs_review }
}

fn main() -> u8 {
  options = cli.read<Options>("labels") catch e { return cli.report(e) }
  run(options) catch failure {
    io.report(failure.exit_code, "labels: {system.unquoted_line(failure.message)}")
  }
}
