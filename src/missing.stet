// What a merge lacks: the streams that are unfinished, a wafer's warm-up, and the results that
// the sites still owe.
import ./results { Position, Site }
import ./wafer { Wafer, arrival_order_keeps_map, differ_only_in_arrival }

// All that one wafer lacks, in the order of its missing.csv.
pub data Missing { unfinished: [Text], lacks_warm_up: Bool, owed: List<Owed> }

// `unfinished` names the run's unfinished streams, any of which could have had more for the wafer.
pub fn Missing.of_wafer(wafer: Wafer, unfinished: [Text]) -> Missing {
  claim result.unfinished == unfinished
    and result.lacks_warm_up == wafer.lacks_warm_up()
    and result.owed == owed(wafer)

  Missing { unfinished, lacks_warm_up: lacks_warm_up(wafer), owed: owed(wafer) }
}

pub fn Missing.row_count(self) -> Int {
  @unfinished.size + (if @lacks_warm_up { 1 } else { 0 }) + @owed.size
}

spec fn owes_nothing(wafer: Wafer) -> Bool {
  every position, die in wafer.dies {
    every site in die.sites { not wafer.is_owed(site, position) }
  }
}

// Whether every site reported on each of its dies after any warm-up, and the wafer had the warm-up
// that was asked for.
pub spec fn is_complete(wafer: Wafer) -> Bool { owes_nothing(wafer) and not wafer.lacks_warm_up() }

// Returns the names of the unfinished streams, in order. `finished` has an answer for each name.
pub fn unfinished(names: [Text], finished: [Bool]) -> List<Text> {
  require names.size == finished.size
  claim result == range_list(0, names.size).filter(at => not finished[at]).map(at => names[at])

  var found = List<Text>()
  for at, name in names {
    if not finished[at] { found.push(name) }
  }

  found
}

// Whether a wafer was tested without the warm-up that was asked for, as it is if its touchdowns go
// on from the last wafer's.
fn lacks_warm_up(wafer: Wafer) -> Bool {
  claim result == wafer.lacks_warm_up()

  wafer.warm_up is not none
    and wafer.dies.all((_, die) => die.warm_ups.is_empty())
    and wafer.dies.any((_, die) => not die.results.is_empty())
}

pub data Owed { site: Site, position: Position }

spec fn is_listed_before(dies: [Position], a: Owed, b: Owed) -> Bool {
  if a.position == b.position { return a.site < b.site }
  (dies.find(a.position) else -1) < (dies.find(b.position) else -1)
}

// Returns the results that are owed, in the map's order and then by site.
pub fn owed(wafer: Wafer) -> List<Owed> {
  claim every each: Owed { result.has(each) == wafer.is_owed(each.site, each.position) }

  // The order is strict, so none is listed twice.
  claim result.strictly_sorted((a, b) => is_listed_before(wafer.dies.keys(), a, b))

  var found = List<Owed>()
  for position, die in wafer.dies {
    invariant every each: Owed {
      found.has(each) == (wafer.is_owed(each.site, each.position) and not _rest.has(each.position))
    }

    invariant found.strictly_sorted((a, b) => is_listed_before(wafer.dies.keys(), a, b))

    found.append(die.silent_sites().map(site => Owed { site, position }))
  }

  found
}

// The same results leave the same things missing, whichever site is faster.
pub proof fn arrival_order_keeps_missing(a: Wafer, b: Wafer) {
  require differ_only_in_arrival(a, b)
  claim owed(a) == owed(b)
  claim a.lacks_warm_up() == b.lacks_warm_up()

  arrival_order_keeps_map(a, b)
  same_members_sorted(owed(a), owed(b), (one, other) => is_listed_before(a.dies.keys(), one, other))
}
