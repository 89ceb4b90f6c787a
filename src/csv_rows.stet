// Reads an input's CSV a line at a time, and refuses one that's damaged or that changes.
import csv
import io
import streams
import ./source { BadInput, Source, or_bad_input }

// Whether a stream has to have a last row, `end`, to show that its writer didn't die.
pub type EndRow = optional | required

// Calls `handle` with each row of an input that has no `end`, and the number of its line.
pub fn each_row<T: csv.Csv + Owned, E>(source: Source, handle: fn(T, Int) fails E)
    fails E | BadInput {
  claim if succeeds { io.Reader.next never failed }

  // A line that was cut off is never read as a row.
  claim before csv.LineReader.add_line(_, line) { line.ends_with("\n") }

  var reader = RowReader.new(source)
  while reader.next_line() {
    if reader.parse_line<T>() is some(row) { handle(row, reader.lines.number) }
  }

  reader.check_unchanged(source)
  reader.check_had_header()
}

// Does the same for a stream. Returns false if it stopped before an `end` that's required.
pub fn each_row_until_end<T: csv.Csv + Owned, E>(
  source: Source,
  end_row: EndRow,
  handle: fn(T, Int) fails E,
) -> Bool fails E | BadInput {
  claim if succeeds { io.Reader.next never failed }

  // A line that was cut off is never read as a row.
  claim before csv.LineReader.add_line(_, line) { line.ends_with("\n") }

  var reader = RowReader.new(source), has_reached_end = false
  while not has_reached_end and reader.next_line() {
    line = reader.lines.line_with_ending()
    if end_row is :required and is_cut_off(line) { break }
    if reader.has_header() and is_end(line) {
      has_reached_end = true
      reader.check_rest_is_blank()
    } else if reader.parse_line<T>() is some(row) {
      handle(row, reader.lines.number)
    }
  }

  reader.check_unchanged(source)
  if end_row is :required { return has_reached_end }
  reader.check_had_header()
  true
}

fn is_end(line: [u8]) -> Bool { line == "end\n" or line == "end\r\n" }
fn is_cut_off(line: [u8]) -> Bool { not line.ends_with("\n") }

// One read of an input: its bytes are split into lines, and those into rows.
unique type RowReader {
  when_started: io.Stat,
  bytes: io.Reader,
  lines: streams.LineReader,
  rows: csv.LineReader,
}

fn RowReader.new(source: Source) -> RowReader fails BadInput {
  when_started = source.stat()
  rows = csv.named_line_reader(',')
  lines = streams.LineReader.new_fail_fast(rows.max_row_bytes)
  RowReader { when_started, bytes: source.reader(), lines, rows }
}

fn RowReader.damage(self, problem: Str) -> BadInput {
  BadInput { message: "{@bytes.name}: {problem}" }
}

fn RowReader.damage_at(self, line: Int, problem: Str) -> BadInput {
  @damage("line {line}: {problem}")
}

// Moves to the next line, or returns false if there are no more.
fn RowReader.advance(edit self) -> Bool fails BadInput | streams.LineTooLong {
  @lines.next(() => or_bad_input(() => @bytes.next()))
}

fn RowReader.next_line(edit self) -> Bool fails BadInput {
  @advance() catch streams.LineTooLong(_) { fail @damage("a line is too long") }
}

// Returns the current line's row, or none for the header or a blank line.
fn RowReader.parse_line<T: csv.Csv + Owned>(edit self) -> T? fails BadInput {
  line = @lines.line_with_ending()
  number = @lines.number

  // If a site dies partway through a line, a failing bin 17 could otherwise be read as bin 1.
  if is_cut_off(line) {
    fail @damage_at(number, "it doesn't end with a newline, so it may have been cut off")
  }

  match @rows.add_line(line) {
    :row => @rows.decode<T>() catch e { fail @damage_at(number, "{e.column}: {e.message}") }
    :invalid(kind) => fail @damage_at(number, "{kind.message()}")
    :need_input => {
      if @rows.is_mid_row() { fail @damage_at(number, "a quote isn't closed") }
      if @has_header() { @check_columns(csv.column_names<T>()) }
      none
    }
  }
}

fn RowReader.has_header(self) -> Bool { not @rows.names.is_empty() }

fn RowReader.check_had_header(self) fails BadInput {
  if not @has_header() { fail @damage("it ended before its header") }
}

// An unknown column isn't ignored, since it could be one that tells two wafers' dies apart.
fn RowReader.check_columns(self, expected: [Text]) fails BadInput {
  if @rows.names.sorted() != expected.sorted() {
    fail @damage_at(@lines.number, "the header has to be {expected.join(",")}, in any order")
  }
}

fn RowReader.check_rest_is_blank(edit self) fails BadInput {
  claim if succeeds { io.Reader.next never failed }

  problem = "only blank lines may follow `end`"
  loop {
    has_line = @advance() catch streams.LineTooLong { number } { fail @damage_at(number, problem) }
    if not has_line { return }
    if not @lines.line().is_empty() { fail @damage_at(@lines.number, problem) }
  }
}

// An io.Reader doesn't notice that its file was written over, and would join the two versions. That
// can look the same as a file that has only grown, so any change is refused.
fn RowReader.check_unchanged(self, source: Source) fails BadInput {
  if @when_started.kind is :file and source.stat() != @when_started {
    fail @damage("it changed while it was being read")
  }
}
