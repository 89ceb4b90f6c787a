// One run's work, from reading the wafer map to saving the folder of reports.
import file_trees
import io
import system
import ./input
import ./lot { Lot }
import ./merge
import ./missing
import ./options { Options }
import ./outcome { Outcome }
import ./save { save_lot, save_wafer }
import ./source
import ./wafer { Wafer }

// Whether each stream that was read is finished, by the rule that --require-end chose.
pub spec fn streams_are_finished(options: Options) -> Bool {
  every input.read_stream(_, _, end_row, _) returned is_finished {
    is_finished and (end_row is :required) == options.require_end
  }
}

// The folder appears with all its files or not at all.
pub fn merge_and_save(options: Options) -> Outcome {
  // No report is written after a read has failed, since what it missed could be a hard fail.
  claim before file_trees.TreeWriter.add_file {
    merge.run returned _ and io.Reader.next never failed
  }

  claim if succeeds {
    save.has_saved_a_wafer() and save.saved_wafers_have(options.warm_up)
  }

  claim if succeeds and result.rows.missing == 0 {
    save.saved_wafers_are_complete() and streams_are_finished(options)
  }

  source.check_distinct(options.streams)
  var wafer = input.read_map(options.map.path(), options.warm_up)
  ids = options.lot.map(file => input.read_lot(file.path()))

  // A pipe can't be read again, so the folder is claimed before the streams are touched.
  tree_options = system.TreeOptions {
    max_total_bytes: system.no_limit,
    max_entries: system.no_limit,
    mode: 0o666,
  }

  var outcome = Outcome {}
  file_trees.save_tree_with(options.out.path(), tree_options, tree => {
    if ids is some(listed) {
      var lot = Lot.new(listed, wafer)
      unfinished = merge_lot(options, edit lot)
      rows = save_lot(edit tree, lot, unfinished)
      outcome = Outcome { rows, stray_count: lot.strays.size, left_out_count: lot.left_out_count() }
    } else {
      unfinished = merge_wafer(options, edit wafer)
      rows = save_wafer(edit tree, "", wafer, unfinished)
      outcome = Outcome { rows, left_out_count: wafer.left_out_count() }
    }
  })

  outcome
}

// Applies every result, and returns the names of the streams that are unfinished.
fn merge_wafer(options: Options, edit wafer: Wafer) -> List<Text> {
  claim if succeeds and result.is_empty() { streams_are_finished(options) }

  streams = options.stream_paths()
  finished = merge.one_wafer(streams, options.plan(), options.end_row(), new => wafer.apply(new))
  missing.unfinished(options.stream_names(), finished)
}

// Does the same for a lot.
fn merge_lot(options: Options, edit lot: Lot) -> List<Text> {
  claim if succeeds and result.is_empty() { streams_are_finished(options) }

  streams = options.stream_paths()
  finished = merge.whole_lot(streams, options.plan(), options.end_row(), new => lot.apply(new))
  missing.unfinished(options.stream_names(), finished)
}
