// One run's work, from reading the wafer map to saving the folder of reports.
import file_trees
import io
import system
import ./csv_rows { EndRow }
import ./input { Arrival, BinPlan, Scope }
import ./lot { Lot }
import ./merge
import ./missing
import ./options { Options }
import ./outcome { Outcome }
import ./save { save_lot, save_wafer }
import ./source

// The folder appears with all its files or not at all.
pub fn merge_and_save(options: Options) -> Outcome {
  // No report is written after a read has failed, since what it missed could be a hard fail.
  claim before file_trees.TreeWriter.add_file {
    merge.run returned _ and io.Reader.next never failed
  }

  claim if succeeds {
    save.has_saved_a_wafer() and save.saved_wafers_have(options.warm_up)
  }

  claim if succeeds and result.rows.missing == 0 { save.saved_wafers_are_complete() }

  source.check_distinct(options.stream_paths())
  var wafer = input.read_map(options.map.path(), options.warm_up), outcome = Outcome {}
  ids = options.lot.map(file => input.read_lot(file.path()))

  // A pipe can't be read again, so the folder is claimed before the streams are touched.
  tree_options = system.TreeOptions {
    max_total_bytes: system.no_limit,
    max_entries: system.no_limit,
    mode: 0o666,
  }

  file_trees.save_tree_with(options.out.path(), tree_options, tree => {
    if ids is some(listed) {
      var lot = Lot.new(listed, wafer)
      unfinished = merge_streams(options, :whole_lot, new => {
        lot.apply(new.wafer else panic("a lot's results name their wafers"), new.result)
      })

      rows = save_lot(edit tree, lot, unfinished)
      outcome = Outcome { rows, stray_count: lot.strays.size, left_out_count: lot.left_out_count() }
    } else {
      unfinished = merge_streams(options, :one_wafer, new => wafer.apply(new.result))
      rows = save_wafer(edit tree, "", wafer, unfinished)
      outcome = Outcome { rows, left_out_count: wafer.left_out_count() }
    }
  })

  outcome
}

// Calls `apply` with every result, and returns the names of the streams that are unfinished.
fn merge_streams(options: Options, scope: Scope, apply: fn(Arrival)) -> List<Text> {
  claim if succeeds and result.is_empty() {
    every input.read_stream(_, _, asked, _, _) returned is_finished {
      is_finished and (asked is :required) == options.require_end
    }
  }

  plan = BinPlan { pass: options.pass, contact: options.contact }
  end_row: EndRow = if options.require_end { :required } else { :optional }
  finished = merge.run(options.stream_paths(), plan, end_row, scope, apply)
  missing.unfinished(options.streams.map(stream => copy stream.text()), finished)
}
