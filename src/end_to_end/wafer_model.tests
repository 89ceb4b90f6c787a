// Compares the merge of one wafer with a simple model, which shares no code with the program.
import server/scenarios { run_command, write_file }
import ./generated {
  Cover, FewDies, FewSites, FewTouchdowns, Sent, SentBin, bin_options, left_out_in, warm_up_option,
  write_map,
}
import ./harness { header, rows, with_files }

// Returns the results in the order in which they count as measured.
fn model_measured(all_sent: [Sent]) -> List<Sent> {
  var with_lines = List<(Sent, Int)>()
  for index, sent in all_sent {
    with_lines.push((sent, all_sent[..index].count(earlier => earlier.stream == sent.stream)))
  }

  with_lines.sort_by(((sent, line)) => {
    (sent.touchdown, sent.site.number, line, sent.bin.number, sent.die.y, sent.die.x)
  })

  with_lines.map(((sent, _)) => sent)
}

// Drops the warm-up results, except for a hard fail that a retest would otherwise replace.
fn model_merged(map: [Cover], measured: [Sent], warm_up: FewTouchdowns?) -> List<Sent> {
  hot = measured.filter(sent => sent.is_covered(map) and not sent.is_warm_up(warm_up))
  measured.filter(sent => {
    not sent.is_warm_up(warm_up)
      or (sent.bin.kind == "hard_fail" and hot.any(retest => retest.die == sent.die))
  })
}

// The model replays a die's results in the order in which they were measured.
fn model_final(map: [Cover], measured: [Sent], die: FewDies) -> Sent? {
  var final: Sent? = none
  for sent in measured.filter(sent => sent.die == die and sent.is_covered(map)) {
    is_replaced = match final?.bin.kind else "untested" {
      "hard_fail" => false
      "pass" => sent.bin.kind == "hard_fail"
      else => true
    }

    if is_replaced { final = sent }
  }

  final
}

fn model_conflict(map: [Cover], merged: [Sent], sent: Sent) -> Text? {
  final = model_final(map, merged, sent.die)
  if sent.is_covered(map) and final is none { return none }
  if sent.is_covered(map) and (sent.bin.kind == "contact" or final?.bin == sent.bin) { return none }

  reason = match map.any(row => row.die == sent.die) {
    true => if sent.is_covered(map) { "contradiction" } else { "outside_footprint" }
    false => "not_on_map"
  }

  "{sent.die.cells()},{reason},{sent.cells()},{final.map(kept => kept.cells()) else ",,,"}"
}

fn model_bin_rows(label: Str, finals: [Sent]) -> List<Text> {
  SentBin.all.sorted_by(bin => bin.number).filter_map(bin => {
    count = finals.count(final => final.bin == bin)
    if count > 0 { "{label},{bin.number},{bin.kind},{count}" } else { none }
  })
}

pub fn model_summary(map: [Cover], die_count: Int, finals: [Sent]) -> List<Text> {
  var lines = model_bin_rows("all", finals)
  lines.append(["all,,untested,{die_count - finals.size}", "all,,total,{die_count}"])
  for site in [FewSites.two, :three, :ten].filter(site => map.any(row => row.site == site)) {
    own = finals.filter(final => final.site == site)
    lines.append(model_bin_rows("{site.number}", own))
    lines.push("{site.number},,total,{own.size}")
  }

  lines
}

fn model_owed(map: [Cover], dies: [FewDies], all_sent: [Sent]) -> List<Text> {
  var lines = List<Text>()
  for die in dies {
    for site in [FewSites.two, :three, :ten] {
      has_reported = all_sent.any(sent => sent.die == die and sent.site == site)
      if map.has(Cover { die, site }) and not has_reported {
        lines.push("no_result,,{site.number},{die.cells()}")
      }
    }
  }

  lines
}

fn model_no_warm_up(map: [Cover], all_sent: [Sent], warm_up: FewTouchdowns?) -> List<Text> {
  last = warm_up else return []
  first = all_sent.filter(sent => sent.is_covered(map)).map(sent => sent.touchdown).min()
  if first is some(touchdown) and touchdown > last { ["no_warm_up,,,,"] } else { [] }
}

fn stream_text(all_sent: [Sent], stream: Int) -> Text {
  lines = all_sent
    .filter(sent => sent.stream == stream)
    .map(sent => "{sent.site.number},{sent.touchdown},{sent.die.cells()},{sent.bin.number}\n")
  header + lines.join("")
}

// Merges the inputs that have been written. `arrived` is the whole rows of their streams.
fn expect_model_merge(
  options: Str,
  map: [Cover],
  arrived: [Sent],
  unfinished: [Text] = [],
  warm_up: FewTouchdowns? = none,
) {
  var dies = List<FewDies>()
  for row in map { dies.push_unique(row.die) }

  streams = each("s1 s2 s3", "s3 s2 s1")
  measured = model_measured(arrived)
  merged = model_merged(map, measured, warm_up)
  finals = dies.filter_map(die => model_final(map, merged, die))
  expected_conflicts = measured.filter_map(sent => model_conflict(map, merged, sent))
  expected_map = dies.map(die => {
    "{die.cells()},{model_final(map, merged, die).map(kept => kept.cells()) else ",untested,,"}"
  })

  unfinished_rows = streams.words().filter_map(name => {
    if unfinished.has(name) { "unfinished,{name},,," } else { none }
  })

  hot = arrived.filter(sent => not sent.is_warm_up(warm_up))
  expected_missing =
    unfinished_rows + model_no_warm_up(map, arrived, warm_up) + model_owed(map, dies, hot)
  expected_left_out = arrived.count(sent => sent.is_warm_up(warm_up) and sent.is_covered(map))
    - finals.count(final => final.is_warm_up(warm_up))

  outcome = run_command("{options} {warm_up_option(warm_up)} {bin_options} --out out map {streams}")
  code_if_complete = if expected_conflicts.is_empty() { 0 } else { 1 }
  expect outcome.exit_code == if expected_missing.is_empty() { code_if_complete } else { 4 }
  expect outcome.stderr.contains("conflicts.csv") == not expected_conflicts.is_empty()
  expect outcome.stderr.contains("missing.csv") == not expected_missing.is_empty()
  expect left_out_in(outcome.stderr) == expected_left_out
  expect rows("map") == expected_map
  expect rows("summary") == model_summary(map, dies.size, finals)
  expect rows("conflicts") == expected_conflicts
  expect rows("missing") == expected_missing
}

fn expect_model_reports(map: [Cover], all_sent: [Sent], warm_up: FewTouchdowns? = none) {
  with_files([], () => {
    write_map(map)
    for stream in 1..=3 { write_file("s{stream}", stream_text(all_sent, stream)) }
    expect_model_merge("", map, all_sent, warm_up: warm_up)
  })
}

test "all four reports match a simple model" (all_sent: List<Sent>) with scenarios {
  // Neither the dies nor the sites are in order. Site 3 covers nothing, and one die is left out.
  map = [
    Cover { die: :north, site: :ten },
    Cover { die: :east, site: :ten },
    Cover { die: :corner, site: :two },
    Cover { die: :east, site: :two },
  ]
  expect_model_reports(map, all_sent)
}

test "they match it for any wafer map" (map: List<Cover>, all_sent: List<Sent>) with scenarios {
  expect_model_reports(map, all_sent)
}

// Drawn results seldom leave nothing owed, so here each site also fails to contact each of its
// dies.
test "they match it when nothing is owed" (map: List<Cover>, all_sent: List<Sent>) with scenarios {
  contacts = map.filter_map(row => {
    Sent { stream: 1, site: try row.site, touchdown: 0, die: row.die, bin: :open }
  })

  expect_model_reports(map, all_sent + contacts)
}

// Most results here are covered, so that warm-up results often meet retests.
test "they match it with a warm-up" (all_sent: List<Sent>, warm_up: FewTouchdowns) with scenarios {
  map = [FewDies.north, :east, :corner].flat_map(die => {
    [Cover { die, site: :ten }, Cover { die, site: :two }]
  })

  expect_model_reports(map, all_sent, warm_up)
}

// Here each site retests all of its dies, so only a missing warm-up leaves the merge incomplete.
test "they match it with a warm-up when nothing is owed" (
  map: List<Cover>,
  all_sent: List<Sent>,
  warm_up: FewTouchdowns,
) with scenarios {
  retests = map.filter_map(row => {
    Sent { stream: 1, site: try row.site, touchdown: 3, die: row.die, bin: :good }
  })

  expect_model_reports(map, all_sent + retests, warm_up)
}

// A stream's writer sends its rows and `end`, unless it dies and so loses its last bytes.
data StreamWriter { uses_crlf: Bool, lost_bytes: u8? }

test "they match it wherever a writer dies" (
  map: List<Cover>,
  all_sent: List<Sent>,
  writers: [StreamWriter; 3],
) with scenarios {
  with_files([], () => {
    write_map(map)
    var arrived = List<Sent>(), unfinished = List<Text>()
    for index, writer in writers {
      stream = index + 1
      ending = if writer.uses_crlf { "\r\n" } else { "\n" }
      whole = "{stream_text(all_sent, stream)}end\n".replace("\n", ending)
      written = whole.first_bytes(whole.size - Int(writer.lost_bytes else 0) % (whole.size + 1))
      write_file("s{stream}", written)

      whole_rows = max(written.count("\n") - 1, 0)
      arrived.extend(all_sent.filter(sent => sent.stream == stream).first_items(whole_rows))
      if written != whole { unfinished.push("s{stream}") }
    }

    expect_model_merge("--require-end", map, arrived, unfinished)
  })
}
