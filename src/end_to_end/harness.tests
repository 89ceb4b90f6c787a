// What the end-to-end tests share. They run the real main on a simulated machine, with --out out.
import server/scenarios { CommandResult, read_file, run_command }
import ../main

// Runs a test's commands on a machine that has just these files.
pub fn with_files(files: [(Str, [u8])], scene: fn()) {
  scenarios.run(main.main, autostart: false, files: files, scene)
}

pub const header = "site,touchdown,x,y,bin\n"
pub const lot_header = "wafer,{header}"

pub const one_die_map = "x,y,site\n0,0,1\n"

// A map and two streams that neither conflict nor leave a result owed.
pub const plain_map = "x,y,site\n0,0,1\n1,0,1\n1,0,2\n2,0,\n"
pub const plain_a = "{header}1,1,0,0,1\n1,2,1,0,8\n"
pub const plain_b = "{header}2,3,1,0,2\n"
pub const plain_wafer: [(Str, [u8])] = [("map", plain_map), ("a", plain_a), ("b", plain_b)]

pub const command = "--contact 8 --out out map a b"
pub const lot_command = "--lot lot {command}"

// Returns the lines of a report that follow its header.
pub fn rows(name: Str) -> List<Text> {
  text = read_file("out/{name}.csv") else panic("the report was saved")
  text.lines()[1..].map(line => copy line)
}

pub fn expect_refusal(arguments: Str, exit_code: Int, message: Str) {
  expect run_command(arguments)
    == CommandResult { exit_code, stderr: "touchdown-merge: {message}\n" }
  expect read_file("out/map.csv") is none and read_file("out/wafers/W2/map.csv") is none
}

// The lines that standard error may have once the reports are saved.
pub fn left_out(counted: Str) -> Text { "touchdown-merge: {counted} left out\n" }

pub const one_conflict = "touchdown-merge: 1 conflict, listed in conflicts.csv\n"
pub const one_stray = "touchdown-merge: 1 stray, listed in strays.csv\n"

pub const incomplete =
  "touchdown-merge: the merge is incomplete, and missing.csv lists what it lacks\n"

pub fn incomplete_lot(counted: Str) -> Text {
  "touchdown-merge: the merge is incomplete, with {counted}, counted by wafer in yield.csv\n"
}
