// Compares each of a lot's wafers with a run of its own, and the lot's reports with a simple model,
// which shares no code with the program.
import server/scenarios { read_file, run_command, write_file }
import ./generated {
  Cover, FewDies, FewSites, FewTouchdowns, Sent, SentBin, bin_options, left_out_in, number_in,
  warm_up_option, write_map,
}
import ./harness { header, lot_header, rows, with_files }
import ./wafer_model { model_summary }

// The lot lists W2 and 7, so the other two are strays.
table FewWafers | id: Str {
  second        | "W2"
  seventh       | "7"
  lower_case    | "w2"
  padded        | "07"
}

const listed_wafers = [FewWafers.second, :seventh]

// A row of a lot's stream.
data LotSent { wafer: FewWafers, sent: Sent, follows_blank_line: Bool }

// Writes a lot's streams, or what's left of them for `only` one wafer.
fn write_lot_streams(all_sent: [LotSent], has_end: [Bool; 3], only: FewWafers?) {
  for stream in 1..=3 {
    var text: Text = if only is none { lot_header } else { header }
    for LotSent { wafer, sent, follows_blank_line } in all_sent {
      if sent.stream != stream { continue }
      if follows_blank_line { text.add("\n") }

      row = "{sent.site.number},{sent.touchdown},{sent.die.cells()},{sent.bin.number}\n"
      if only is none { text.add("{wafer.id},{row}") }
      if only == wafer { text.add(row) }
    }

    write_file("s{stream}", if has_end[stream - 1] { "{text}end\n" } else { text })
  }
}

fn cells_of(name: Str) -> List<List<Text>> {
  rows(name).map(row => row.split(',').map(cell => copy cell))
}

// Works from the wafers' own reports, as the engineer did by hand.
fn model_yield_row(label: Str, wafers: [FewWafers]) -> Text {
  kinds = wafers.flat_map(wafer => cells_of("wafers/{wafer.id}/map").map(cells => cells[3]))
  counts = ["pass", "hard_fail", "contact", "untested"].map(kind => kinds.count(it => it == kind))
  tested = kinds.size - counts[3]
  var percent = ""
  if tested > 0 {
    hundredths = (counts[0] * 100_000 / tested + 5) / 10
    percent = "{hundredths / 100}.{(hundredths % 100).zero_pad(2)}"
  }

  conflict_count = wafers.sum(wafer => rows("wafers/{wafer.id}/conflicts").size)
  missing_count = wafers.sum(wafer => rows("wafers/{wafer.id}/missing").size)
  by_kind = counts.map(count => "{count}").join(",")
  "{label},{kinds.size},{by_kind},{percent},{conflict_count},{missing_count}"
}

fn model_contact_rows(label: Str, map: [Cover], all_sent: [LotSent]) -> List<Text> {
  [FewSites.two, :three, :ten].filter(site => map.any(row => row.site == site)).map(site => {
    own = all_sent.filter(it => it.sent.site == site and it.sent.is_covered(map))
    "{label},{site.number},{own.size},{own.count(it => it.sent.bin.kind == "contact")}"
  })
}

fn model_strays(all_sent: [LotSent]) -> List<Text> {
  [FewWafers.padded, :lower_case].flat_map(wafer => {
    all_sent
      .filter(it => it.wafer == wafer)
      .map(it => it.sent)
      .map(sent => [sent.touchdown, sent.site.number, sent.die.x, sent.die.y, sent.bin.number])
      .sorted()
      .map(numbers => "{wafer.id},{numbers.map(number => "{number}").join(",")}")
  })
}

fn model_lot_summary(map: [Cover]) -> List<Text> {
  dies = listed_wafers.flat_map(wafer => cells_of("wafers/{wafer.id}/map"))

  // The summary only looks at a final result's site and bin.
  finals = dies.filter(cells => cells[3] != "untested").map(cells => {
    bin = SentBin.all.first_where(it => it.number == number_in(cells[2])) else panic("it was sent")
    site = FewSites.all.first_where(it => it.number == number_in(cells[4])) else panic("it sent")
    Sent { stream: 1, site, touchdown: 0, die: :east, bin }
  })

  model_summary(map, dies.size, finals)
}

fn expect_model_lot(
  map: [Cover],
  all_sent: [LotSent],
  has_end: [Bool; 3],
  warm_up: FewTouchdowns? = none,
) {
  with_files([], () => {
    write_map(map)
    write_file("lot", "wafer\nW2\n7\n")
    write_lot_streams(all_sent, has_end, none)
    streams = each("s1 s2 s3", "s3 s2 s1")
    arguments = "--require-end {warm_up_option(warm_up)} {bin_options} map {streams}"
    outcome = run_command("--lot lot --out out {arguments}")
    hot = all_sent.filter(it => not it.sent.is_warm_up(warm_up))

    strays = model_strays(all_sent)
    var expected_code = if strays.is_empty() { 0 } else { 1 }
    var yields = List<Text>(), contacts = List<Text>(), expected_left_out = 0
    for wafer in listed_wafers {
      write_lot_streams(all_sent, has_end, wafer)
      alone = run_command("--out {wafer.id} {arguments}")
      expected_code = max(expected_code, alone.exit_code)
      expected_left_out += left_out_in(alone.stderr)
      for name in ["map.csv", "summary.csv", "conflicts.csv", "missing.csv"] {
        expect read_file("out/wafers/{wafer.id}/{name}") == read_file("{wafer.id}/{name}")
      }

      yields.push(model_yield_row(wafer.id, [wafer]))
      contacts.append(model_contact_rows(wafer.id, map, hot.filter(it => it.wafer == wafer)))
    }

    listed_sent = hot.filter(it => listed_wafers.has(it.wafer))
    expect outcome.exit_code == expected_code and left_out_in(outcome.stderr) == expected_left_out
    expect rows("summary") == model_lot_summary(map)
    expect rows("yield") == yields + [model_yield_row("all", listed_wafers)]
    expect rows("contacts") == contacts + model_contact_rows("all", map, listed_sent)
    expect rows("strays") == strays
  })
}

test "a lot's wafers match runs of their own, and its reports match a simple model" (
  map: List<Cover>,
  all_sent: List<LotSent>,
  has_end: [Bool; 3],
) with scenarios {
  expect_model_lot(map, all_sent, has_end)
}

test "a lot matches them with a warm-up" (all_sent: List<LotSent>, warm_up: FewTouchdowns)
    with scenarios {
  map = FewDies.all.flat_map(die => [Cover { die, site: :ten }, Cover { die, site: :two }])
  expect_model_lot(map, all_sent, [true; 3], warm_up)
}

// Here nothing is owed, and every result has the same site and touchdown, so lines decide.
test "a lot matches them when all its results tie" (all_sent: List<LotSent>) with scenarios {
  map = FewDies.all.map(die => Cover { die, site: :two })
  contacts = listed_wafers.flat_map(wafer => map.map(row => {
    sent = Sent { stream: 1, site: :two, touchdown: 0, die: row.die, bin: :open }
    LotSent { wafer, sent, follows_blank_line: false }
  }))

  tied = all_sent.map(it => LotSent { ..it, sent: Sent { ..it.sent, site: :two, touchdown: 0 } })
  expect_model_lot(map, tied + contacts, [true; 3])
}
