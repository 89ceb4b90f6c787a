// The conflict list: the results that were set aside, and why.
import ./die { is_earlier }
import ./results { Result }
import ./wafer { Wafer, arrival_order_keeps_map, differ_only_in_arrival }

pub type Reason = contradiction | outside_footprint | not_on_map

// `kept` is the result that gives the same die its final bin, if it has one.
pub data Conflict { reason: Reason, set_aside: Result, kept: Result? }

// The conflict that a result should be listed as, if any.
pub spec fn conflict_for(wafer: Wafer, each: Result) -> Conflict? {
  die = wafer.dies.get(each.position)
    else return Conflict { reason: :not_on_map, set_aside: each, kept: none }

  if not die.sites.has(each.site) {
    return Conflict { reason: :outside_footprint, set_aside: each, kept: die.kept }
  }

  // A die with only warm-up results has no final bin for them to contradict.
  if each.bin.kind is :contact or die.kept is none or die.kept?.bin == each.bin { return none }
  Conflict { reason: :contradiction, set_aside: each, kept: die.kept }
}

// How often a conflict should be listed: once for each time that its result arrived.
pub spec fn times_due(wafer: Wafer, conflict: Conflict) -> Int {
  is_due = conflict_for(wafer, conflict.set_aside) == conflict
  if is_due { wafer.arrived.count_of(conflict.set_aside) } else { 0 }
}

// Two streams can carry results from one site that differ only in their dies.
spec fn is_listed_before(first: Conflict, second: Conflict) -> Bool {
  a = first.set_aside
  b = second.set_aside
  if is_earlier(a, b) or is_earlier(b, a) { return is_earlier(a, b) }
  (a.position.y, a.position.x) < (b.position.y, b.position.x)
}

// Returns the conflicts in the order of their touchdowns. They're worked out from the whole
// history, since a result that's kept for now may be set aside by one that's still to arrive.
pub fn list(wafer: Wafer) -> List<Conflict> {
  // The first two claims follow from the third, but only while `conflict_for` is right. They don't
  // use it, so they'd catch an edit that hid a conflict from both that and the code.

  // Every result from outside its site's footprint is listed.
  claim every each in wafer.misplaced {
    any conflict in result {
      conflict.set_aside == each and conflict.reason is not :contradiction
    }
  }

  // So is every pass or hard fail that isn't in its die's final bin, beside the result that is.
  // That includes the warm-up's.
  claim every _, die in wafer.dies {
    every each in die.results + die.warm_ups {
      if each.bin.kind is not :contact and die.bin() is some(bin) and bin != each.bin {
        result.has(Conflict { reason: :contradiction, set_aside: each, kept: die.kept })
      }
    }
  }

  // Nothing else is listed, nothing is repeated, and each has the right reason and kept result.
  claim every conflict: Conflict { result.count_of(conflict) == times_due(wafer, conflict) }
  claim result.sorted(is_listed_before)

  var conflicts = wafer.misplaced.map(each => misplaced_conflict(wafer, each))
  proof misplaced_are_counted(wafer, wafer.misplaced)
  for _, die in wafer.dies {
    invariant every conflict: Conflict {
      is_left = conflict.reason is :contradiction and _rest.has(conflict.set_aside.position)
      conflicts.count_of(conflict) == if is_left { 0 } else { times_due(wafer, conflict) }
    }

    if die.kept is some(kept) {
      conflicts.append(contradictions(die.results, kept))
      conflicts.append(contradictions(die.warm_ups, kept))
    }
  }

  conflicts.sort_by(Conflict { set_aside, .. } => {
    (set_aside.order(), set_aside.position.y, set_aside.position.x)
  })

  conflicts
}

// The same results give the same list, whichever site is faster.
pub proof fn arrival_order_keeps_list(a: Wafer, b: Wafer) {
  require differ_only_in_arrival(a, b)
  claim list(a) == list(b)

  arrival_order_keeps_map(a, b)
  prove every conflict: Conflict { times_due(a, conflict) == times_due(b, conflict) }
  permutation_sorted(list(a), list(b), is_listed_before)
}

proof fn misplaced_are_counted(wafer: Wafer, misplaced: [Result]) {
  claim every conflict: Conflict {
    is_made = misplaced_conflict(wafer, conflict.set_aside) == conflict
    misplaced.map(each => misplaced_conflict(wafer, each)).count_of(conflict)
      == if is_made { misplaced.count_of(conflict.set_aside) } else { 0 }
  }
}

fn misplaced_conflict(wafer: Wafer, misplaced: Result) -> Conflict {
  match wafer.dies.get(misplaced.position) {
    some(die) => Conflict { reason: :outside_footprint, set_aside: misplaced, kept: die.kept }
    none => Conflict { reason: :not_on_map, set_aside: misplaced, kept: none }
  }
}

// A contact failure contradicts nothing, because it didn't measure the die.
fn contradictions(results: [Result], kept: Result) -> List<Conflict> {
  claim every conflict: Conflict {
    each = conflict.set_aside
    is_made = conflict.reason is :contradiction
      and conflict.kept == kept
      and each.bin.kind is not :contact
      and kept.bin != each.bin
    result.count_of(conflict) == if is_made { results.count_of(each) } else { 0 }
  }

  results
    .filter(each => each.bin.kind is not :contact and kept.bin != each.bin)
    .map(each => Conflict { reason: :contradiction, set_aside: each, kept })
}
