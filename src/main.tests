// These tests run the real main on a simulated machine.
import server/scenarios { CommandResult, check_all_or_nothing, read_file, run_command, write_file }

const header = "site,touchdown,x,y,bin\n"
const command = "--contact 8 --out out map a b"

// Runs a test's commands on a machine with a map and two streams that don't conflict.
fn with_tool(scene: fn()) {
  files: [(Str, [u8])] = [
    ("map", "x,y,site\n0,0,1\n1,0,1\n1,0,2\n2,0,2\n"),
    ("a", "site,touchdown,x,y,bin\n1,1,0,0,1\n1,2,1,0,8\n"),
    ("b", "site,touchdown,x,y,bin\n2,3,1,0,2\n"),
  ]
  scenarios.run(main, autostart: false, files: files, scene)
}

// Returns the lines of a report that follow its header.
fn rows(name: Str) -> List<Text> {
  text = read_file("out/{name}.csv") else panic("the report was saved")
  text.lines()[1..].map(line => copy line)
}

fn expect_refusal(arguments: Str, exit_code: Int, message: Str) {
  expect run_command(arguments)
    == CommandResult { exit_code, stderr: "touchdown-merge: {message}\n" }
  expect read_file("out/map.csv") is none
}

test "a merge with no conflicts saves its reports and exits with 0" with scenarios {
  with_tool(() => {
    expect run_command(command) == CommandResult {}
    expect rows("map") == ["0,0,1,pass,1,1", "1,0,2,hard_fail,2,3", "2,0,,untested,,"]
    expect rows("summary").has("all,,total,3") and rows("conflicts").is_empty()
  })
}

test "--pass replaces the default of bin 1" with scenarios {
  with_tool(() => {
    expect run_command("--pass 2 --pass 3 {command}") == CommandResult {}
    expect rows("map") == ["0,0,1,hard_fail,1,1", "1,0,2,pass,2,3", "2,0,,untested,,"]
  })
}

test "a merge with conflicts saves its reports and exits with 1" with scenarios {
  with_tool(() => {
    write_file("b", "{header}2,3,0,0,5\n")
    expect run_command(command) == CommandResult {
      exit_code: 1,
      stderr: "touchdown-merge: 1 conflict, listed in conflicts.csv\n",
    }

    expect rows("map") == ["0,0,1,pass,1,1", "1,0,8,contact,1,2", "2,0,,untested,,"]
    expect rows("conflicts") == ["0,0,outside_footprint,5,hard_fail,2,3,1,pass,1,1"]
  })
}

test "bad input exits with 2 and saves nothing" with scenarios {
  with_tool(() => {
    expect_refusal("{command} c", 2, "c: no such file or folder")
    expect_refusal("{command} ./a", 2, "./a: this stream was given twice")

    write_file("b", "{header}2,3,1,0,-1\n")
    expect_refusal(command, 2, "b: line 2: bin: can't be negative")

    write_file("map", "")
    expect_refusal(command, 2, "map: it ended before its header")
  })
}

test "a wrong command line exits with 2" with scenarios {
  with_tool(() => {
    for (arguments, complaint) in [
      ("--out out map a b", "--contact"),
      ("--contact 8 --out out map", "STREAM"),
      ("--contact 1 {command}", "a bin can't be both --pass and --contact"),
    ] {
      outcome = run_command(arguments)
      expect outcome.exit_code == 2 and outcome.stderr.contains(complaint)
    }
  })
}

test "an output folder that can't be made is reported before any stream is read" with scenarios {
  with_tool(() => {
    write_file("b", "damaged\n")
    write_file("out/notes", "mine")
    expect_refusal(command, 3, `can't save: "out": it already exists`)
    expect_refusal(
      "--contact 8 --out missing/out map a b",
      3,
      `can't save: "missing/out": no such file or folder`,
    )
    expect read_file("out/notes") == "mine"
  })
}

test "whatever fails, all three reports are saved or none is" with scenarios {
  with_tool(() => check_all_or_nothing(command))
}

// The generated results use only a few values, so that they often meet on one die or one touchdown.
type FewSites = Int where 1 <= it <= 3
type FewTouchdowns = Int where 0 <= it <= 3
type FewDies = Int where 0 <= it <= 3

table SentBin | number: Int | kind: Str {
  good        | 1           | "pass"
  slow        | 2           | "pass"
  leaky       | 5           | "hard_fail"
  dead        | 12          | "hard_fail"
  open        | 8           | "contact"
  shorted     | 9           | "contact"
}

data Sent { site: FewSites, touchdown: FewTouchdowns, x: FewDies, bin: SentBin }

fn Sent.is_covered(self) -> Bool { (@site, @x) is (1, 0) | (1, 1) | (2, 1) | (2, 2) }
fn Sent.cells(self) -> Text { "{@bin.number},{@bin.kind},{@site},{@touchdown}" }

// The model replays a die's results in the order in which they were measured.
fn model_final(measured: [Sent], x: Int) -> Sent? {
  var final: Sent? = none
  for sent in measured.filter(sent => sent.x == x and sent.is_covered()) {
    is_replaced = match final?.bin.kind else "untested" {
      "hard_fail" => false
      "pass" => sent.bin.kind == "hard_fail"
      else => true
    }

    if is_replaced { final = sent }
  }

  final
}

fn model_conflict(measured: [Sent], sent: Sent) -> Text? {
  final = model_final(measured, sent.x)
  if sent.is_covered() and (sent.bin.kind == "contact" or final?.bin == sent.bin) { return none }

  reason = match sent.x {
    3 => "not_on_map"
    else => if sent.is_covered() { "contradiction" } else { "outside_footprint" }
  }

  "{sent.x},0,{reason},{sent.cells()},{final.map(kept => kept.cells()) else ",,,"}"
}

fn model_bin_rows(label: Str, finals: [Sent]) -> List<Text> {
  SentBin.all.sorted_by(bin => bin.number).filter_map(bin => {
    count = finals.count(final => final.bin == bin)
    if count > 0 { "{label},{bin.number},{bin.kind},{count}" } else { none }
  })
}

fn model_summary(finals: [Sent]) -> List<Text> {
  var lines = model_bin_rows("all", finals)
  lines.append(["all,,untested,{3 - finals.size}", "all,,total,3"])
  for site in [1, 2] {
    own = finals.filter(final => final.site == site)
    lines.append(model_bin_rows("{site}", own))
    lines.push("{site},,total,{own.size}")
  }

  lines
}

test "all three reports match a simple model" (all_sent: List<Sent>) with scenarios {
  measured = all_sent.sorted_by(sent => (sent.touchdown, sent.site))
  expected_conflicts = measured.filter_map(sent => model_conflict(measured, sent))
  expected_map = [0, 1, 2].map(x => {
    "{x},0,{model_final(measured, x).map(kept => kept.cells()) else ",untested,,"}"
  })

  with_tool(() => {
    for site in 1..=3 {
      lines = all_sent
        .filter(sent => sent.site == site)
        .map(sent => "{site},{sent.touchdown},{sent.x},0,{sent.bin.number}\n")
      write_file("site{site}", header + lines.join(""))
    }

    streams = each("site1 site2 site3", "site3 site2 site1")
    outcome = run_command("--pass 1 --pass 2 --contact 8 --contact 9 --out out map {streams}")
    expect outcome.exit_code == if expected_conflicts.is_empty() { 0 } else { 1 }
    expect rows("map") == expected_map
    expect rows("summary") == model_summary([0, 1, 2].filter_map(x => model_final(measured, x)))
    expect rows("conflicts") == expected_conflicts
  })
}
