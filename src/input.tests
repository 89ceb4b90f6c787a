import io
import system { FakeDisk }
import ./samples { at, plan, result, wafer_after }

with Fs, Disk, FileInfo, FileControl = FakeDisk.new()

const header = "site,touchdown,x,y,bin\n"

fn map_of(text: Str) -> Wafer {
  Fs.files["map"] = copy text.bytes
  read_map("map", none)
}

// Returns a stream's results, and whether it's finished.
fn read_all(contents: [u8], end_row: EndRow) -> (List<Result>, Bool) {
  Fs.files["s"] = copy contents
  var found = List<Result>()
  is_finished = read_stream<Result>(open("s"), plan, end_row, each => found.push(each))
  (found, is_finished)
}

fn results_of(contents: [u8]) -> List<Result> { read_all(contents, :optional).0 }

fn complaint(contents: [u8], end_row: EndRow = :optional) -> Text {
  _ = read_all(contents, end_row) catch e { return e.message }
  "none"
}

test "a map gives each die the sites that cover it" {
  expect map_of("x,y,site\n0,0,1\n1,0,1\n1,0,2\n1,0,2\n2,0,2\n3,0,\n").dies == wafer_after([]).dies
}

test "a map needs its site column" {
  expect map_of("x,y\n0,0\n") fails BadInput {
    message: "map: line 1: the header has to be x,y,site, in any order",
  }
}

fn lot_of(text: Str) -> List<WaferId> {
  Fs.files["lot"] = copy text.bytes
  read_lot("lot")
}

fn lot_complaint(text: Str) -> Text {
  _ = lot_of(text) catch e { return e.message }
  "none"
}

const bad_id = "wafer: has to be 1 to 32 ASCII letters, digits, - or _, other than all and end"

test "a lot keeps its wafers in order, and compares their IDs exactly" {
  ids = ["W2", "w2", "7", "07", "-", "_", "ALL", "End", "azAZ09-_".repeat(4)]
  expect lot_of("wafer\n{ids.join("\n")}\n").join(" ") == ids.join(" ")
}

test "a lot may have a byte-order mark, CR LF, quotes and blank lines" {
  expect lot_of("\u{feff}wafer\r\n\r\n\"W2\"\r\nW1\r\n\n") == ["W2", "W1"]
}

test "a lot with an ID that isn't valid is refused, with its line" {
  id = each("all", "end", "../W1", ".", " W1", "W1 ", " ", "\"\"", "\u{e9}", "1".repeat(33))
  expect lot_complaint("wafer\nW2\n{id}\n") == "lot: line 3: {bad_id}"
}

test "an ID has no ASCII characters but letters, digits, - and _" {
  allowed = "abcdefghijklmnopqrstuvwxyzABCDEFGHIJKLMNOPQRSTUVWXYZ0123456789-_"
  byte = u8(each(0..128))
  expect (lot_complaint("wafer\n\"W{Char(byte)}1\"\n") == "none") == allowed.bytes.has(byte)
}

test "a lot needs at least one wafer, and none twice" {
  expect lot_complaint("wafer\n\n") == "lot: it lists no wafers"
  expect lot_complaint("wafer\nW2\nW1\n\"W2\"\n") == "lot: line 4: wafer W2 is listed twice"
}

test "a lot is read as strictly as a map" {
  expect lot_complaint("") == "lot: it ended before its header"
  expect lot_complaint(each("W1\nW2\n", "wafer,slot\nW1,1\n"))
    == "lot: line 1: the header has to be wafer, in any order"
  expect lot_complaint("wafer\nW1,W2\n")
    == "lot: line 2: a row has a different number of cells than the header"
  expect lot_complaint("wafer\nW1")
    == "lot: line 2: it doesn't end with a newline, so it may have been cut off"
}

test "a stream's bins get their kinds from the plan" {
  expect results_of("{header}1,1,0,0,8\n1,2,0,0,2\n1,3,-4,0,5\n")
    == [result(1, 1, 0, 8, line: 2), result(1, 2, 0, 2, line: 3), result(1, 3, -4, 5, line: 4)]
  expect results_of(header).is_empty()
}

test "a stream may have a byte-order mark, CR LF, quotes, blank lines and any order of columns" {
  expect results_of("\u{feff}bin,y,x,touchdown,site\r\n\r\n\"5\",0,3,2,1\r\n")
    == [result(1, 2, 3, 5, line: 3)]
}

test "sites, touchdowns and bins start at 0" {
  expect results_of("{header}0,0,0,0,0\n") == [result(0, 0, 0, 0)]
  expect complaint("{header}-1,0,0,0,0\n") == "s: line 2: site: can't be negative"
  expect complaint("{header}0,-1,0,0,0\n") == "s: line 2: touchdown: can't be negative"
  expect map_of("x,y,site\n0,0,-1\n") fails BadInput {
    message: "map: line 2: site: can't be negative",
  }
}

test "a whole number may be padded, or have a plus sign or a fraction of 0" {
  expect results_of("{header}1,1,0,0,{each(" 5", "05", "+5", "5.0")}\n") == [result(1, 1, 0, 5)]
}

test "a line may be as long as 1 MiB" {
  row = "1,1,0,0,5\n".pad_start(1 << 20)
  expect results_of(header + row) == [result(1, 1, 0, 5)]
}

test "a stream that was cut off is refused" {
  expect complaint("") == "s: it ended before its header"
  expect complaint("{header}1,1,0,0,1")
    == "s: line 2: it doesn't end with a newline, so it may have been cut off"
}

test "a stream for one wafer is refused if it has a wafer column" {
  expect complaint("wafer,{header}")
    == "s: line 1: the header has to be site,touchdown,x,y,bin, in any order"
}

fn lot_arrivals(text: Str) -> List<WaferResult> {
  Fs.files["s"] = copy text.bytes
  var found = List<WaferResult>()
  _ = read_stream<WaferResult>(open("s"), plan, :optional, each => found.push(each))
  found
}

test "a line in a lot's stream counts blank lines, but not other wafers' rows" {
  rows = "1,1,0,0,8,07\n2,1,3,0,5,7\n\n1,2,0,0,2,07\n2,4,1,0,1,7\n"
  expect lot_arrivals("site,touchdown,x,y,bin,wafer\n{rows}end\n") == [
    WaferResult { wafer: "07", result: result(1, 1, 0, 8, line: 2) },
    WaferResult { wafer: "7", result: result(2, 1, 3, 5, line: 2) },
    WaferResult { wafer: "07", result: result(1, 2, 0, 2, line: 4) },
    WaferResult { wafer: "7", result: result(2, 4, 1, 1, line: 4) },
  ]
}

test "a lot's stream needs its wafer column" {
  expect lot_arrivals(header) fails BadInput {
    message: "s: line 1: the header has to be wafer,site,touchdown,x,y,bin, in any order",
  }
}

test "an ID that isn't valid is refused with its real line" {
  id = each("", "all", "end", "../W1", " W1", "1".repeat(33))
  expect lot_arrivals("wafer,{header}W1,1,1,0,0,1\n{id},1,1,0,0,1\n") fails BadInput {
    message: "s: line 3: {bad_id}",
  }
}

test "of two bad cells, a message names the one on the left, even beside a bad ID" {
  expect lot_arrivals("site,touchdown,x,y,bin,wafer\n-1,1,0,0,1,all\n") fails BadInput {
    message: "s: line 2: site: can't be negative",
  }
}

test "a damaged row is refused, with its line" {
  expect complaint("{header}1,1,0,0,-1\n") == "s: line 2: bin: can't be negative"
  expect complaint("{header}1,1,0,0,\"1\n") == "s: line 2: a quote isn't closed"
  expect complaint(header + "1".repeat(2_000_000)) == "s: a line is too long"

  row = each("1,1,0,0", "1,1,0,0,", "1,1,0,0,1,1", "1,1,0.5,0,1", "1,99999999999999999999,0,0,1")
  expect complaint("{header}1,1,0,0,1\n{row}\n").starts_with("s: line 3: ")
}

test "a stream that's cut anywhere never gives a result that wasn't sent" {
  whole = "{header}1,1,0,0,17\n1,2,1,0,25\n"
  cut = whole.bytes[..each(0..whole.size)]
  found = results_of(cut) catch _ {
    expect not cut.ends_with("\n")
    return
  }

  expect found == results_of(whole).first_items(found.size)
}

test "if `end` is required, a stream that's cut anywhere gives its whole rows and is unfinished" {
  whole = "\u{feff}{header}1,1,0,0,17\n1,2,1,0,\"25\"\nend\n".replace("\n", each("\n", "\r\n"))
  cut = whole.bytes[..each(0..whole.size)]
  whole_rows = max(cut.count(byte => byte == '\n') - 1, 0)
  (found, is_finished) = read_all(cut, :required)
  expect found == results_of(whole).first_items(whole_rows) and not is_finished
}

test "`end` finishes a stream, and blank lines may follow it" {
  ending = each("end\n", "end\r\n", "\nend\n\r\n\n")
  expect read_all("{header}1,1,0,0,5\n{ending}", each(:optional, :required))
    == ([result(1, 1, 0, 5)], true)
  expect read_all(header + ending, :required) == ([], true)
}

test "anything else after `end` is refused with its line, even if it's cut off or too long" {
  rest = each("1,1,0,0,5\n", "end\n", " \n", "1,1", "\r", "1".repeat(2_000_000))
  expect complaint("{header}end\n\n{rest}", each(:optional, :required))
    == "s: line 4: only blank lines may follow `end`"
}

test "only a line that's exactly `end`, after a stream's header, is its end" {
  end_row = each(EndRow.optional, :required)
  line = each("END", " end", "end ", "\"end\"", "end,,,,", "ended", "end\r\r")
  expect complaint("{header}{line}\n", end_row).starts_with("s: line 2: ")
  expect complaint("end\n", end_row)
    == "s: line 1: the header has to be site,touchdown,x,y,bin, in any order"
  expect complaint("{header}end")
    == "s: line 2: it doesn't end with a newline, so it may have been cut off"
  expect map_of("x,y,site\n0,0,1\nend\n") fails BadInput {
    message: "map: line 3: a row has a different number of cells than the header",
  }
}

test "a file that changes as it's read is refused, however it ends" {
  Fs.files["s"] = concat([header, "1,1,0,0,1\n", each("", "1,2,0", "end\n")])
  expect read_stream<Result>(open("s"), plan, :required, _ => {
    Fs.write_file("s", copy Fs.files["s"])
  }) fails BadInput { message: "s: it changed while it was being read" }
}

test "a read that fails partway isn't taken for the end of the stream" {
  Fs.files["s"] = concat([header, "1,1,0,0,1\n".repeat(10_000), "1,2,0,0,5\n"])

  // The file shrinks once its first result is in, so the next read fails.
  expect read_stream<Result>(open("s"), plan, each(:optional, :required), _ => {
    Fs.files["s"] = []
  }) fails BadInput { message: "s: it's busy" }
}

test "a stream that's overwritten while it's read is refused" {
  Fs.files["s"] = concat([header, "1,1,0,0,1\n".repeat(1000), "1,2,0,0,5\n"])

  // The die fails in both versions, but not in the start of one with the end of the other.
  expect read_stream<Result>(open("s"), plan, each(:optional, :required), arrived => {
    if arrived.line == 2 {
      Fs.write_file("s", concat([header, "1,2,0,0,5\n", "1,1,0,0,1\n".repeat(1000)]))
    }
  }) fails BadInput { message: "s: it changed while it was being read" }
}

// A file with this many rows takes several reads.
const row_count = 600

type RowIndex = Int where 0 <= it < row_count

// What another program may do to a file that's being read.
type Change =
  | overwrite_shorter(RowIndex)
  | overwrite_same_size
  | overwrite_longer(RowIndex)
  | append
  | rename_over
  | remove

fn stream_of(count: Int, bin: BinNumber) -> List<u8> {
  concat([header, "1,1,0,0,{bin}\n".repeat(count)])
}

fn make_change(change: Change) {
  match change {
    :overwrite_shorter(count) => Fs.write_file("s", stream_of(count, 6))
    :overwrite_same_size => Fs.write_file("s", stream_of(row_count, 6))
    :overwrite_longer(extra) => Fs.write_file("s", stream_of(row_count + 1 + extra, 6))
    :append => io.append_lines("s", "1,2,0,0,6\n")
    :rename_over => io.save("s", stream_of(row_count, 6))
    :remove => io.remove("s")
  }
}

// Reads the file as a stream, or with no `end_row`, as a wafer map or a lot's list is read.
fn read_rows(end_row: EndRow?, handle: fn(StreamRow<NoColumn>, Int) fails io.Error) {
  match end_row {
    some(rule) => _ = each_row_until_end<StreamRow<NoColumn>, io.Error>(open("s"), rule, handle)
    none => each_row<StreamRow<NoColumn>, io.Error>(open("s"), handle)
  }
}

test "an input's rows are all that its file holds, or it's refused" (change: Change, at: RowIndex) {
  Fs.files["s"] = stream_of(row_count, 1)

  // If only its name is given away, the file that was opened is still whole.
  is_intact = change is :rename_over | :remove
  var bins = List<BinNumber>()
  read_rows(each(none, :optional, :required), (row, _) => {
    if bins.size == at { make_change(change) }
    bins.push(row.bin)
  }) catch BadInput(_) {
    expect not is_intact
    return
  }

  held = if is_intact { stream_of(row_count, 1) } else { Fs.files["s"] }
  expect bins == results_of(held).map(each => each.bin.number)
}

test "a changed byte is read or refused, with no panic" (position: u8, byte: u8) {
  var contents = concat([header, "1,1,0,0,17\n1,2,1,0,25\n"])
  contents[Int(position) % contents.size] = byte
  message = complaint(contents, each(:optional, :required))
  expect message == "none" or message.starts_with("s: ")
}
