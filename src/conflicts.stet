// The conflict list: the results that were set aside, and why.
import ./die { Die }
import ./results { Result }
import ./wafer { Wafer }

pub type Reason = contradiction | outside_footprint | not_on_map

// `kept` is the result that gives the same die its final bin, if it has one.
pub data Conflict { reason: Reason, set_aside: Result, kept: Result? }

// Returns the conflicts in the order of their touchdowns. They're worked out from the whole
// history, since a result that's kept for now may be set aside by one that's still to arrive.
pub fn list(wafer: Wafer) -> List<Conflict> {
  // Every result from outside its site's footprint is listed.
  claim every stray in wafer.strays {
    any conflict in result {
      conflict.set_aside == stray and conflict.reason is not :contradiction
    }
  }

  // So is every pass or hard fail that isn't in its die's final bin, beside the result that is.
  claim every _, die in wafer.dies {
    every each in die.results {
      if each.bin.kind is not :contact and die.bin() != each.bin {
        result.has(Conflict { reason: :contradiction, set_aside: each, kept: die.kept })
      }
    }
  }

  var conflicts = wafer.strays.map(stray => stray_conflict(wafer, stray))
  for _, die in wafer.dies { conflicts.append(contradictions(die)) }

  conflicts.sort_by(Conflict { set_aside, .. } => {
    (set_aside.order(), set_aside.position.y, set_aside.position.x)
  })

  conflicts
}

fn stray_conflict(wafer: Wafer, stray: Result) -> Conflict {
  match wafer.dies.get(stray.position) {
    some(die) => Conflict { reason: :outside_footprint, set_aside: stray, kept: die.kept }
    none => Conflict { reason: :not_on_map, set_aside: stray, kept: none }
  }
}

// A contact failure contradicts nothing, because it didn't measure the die.
fn contradictions(die: Die) -> List<Conflict> {
  die.results
    .filter(each => each.bin.kind is not :contact and die.bin() != each.bin)
    .map(each => Conflict { reason: :contradiction, set_aside: each, kept: die.kept })
}
