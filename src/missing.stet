// What a merge lacks: the streams that are unfinished, a wafer's warm-up, and the results that
// the sites still owe.
import ./results { Position, Site }
import ./wafer { Wafer, differ_only_in_arrival }

// Returns the names of the unfinished streams, in order. `finished` has an answer for each name.
pub fn unfinished(names: [Text], finished: [Bool]) -> List<Text> {
  require names.size == finished.size
  claim result == range_list(0, names.size).filter(at => not finished[at]).map(at => names[at])

  var found = List<Text>()
  for at, name in names {
    if not finished[at] { found.push(name) }
  }

  found
}

// Whether a wafer was tested without the warm-up that was asked for, as it is if its touchdowns go
// on from the last wafer's.
pub fn lacks_warm_up(wafer: Wafer) -> Bool {
  claim result == wafer.was_tested_cold()

  wafer.warm_up is not none
    and wafer.dies.all((_, die) => die.warm_ups.is_empty())
    and wafer.dies.any((_, die) => not die.results.is_empty())
}

pub data Owed { site: Site, position: Position }

spec fn is_listed_before(dies: [Position], a: Owed, b: Owed) -> Bool {
  if a.position == b.position { return a.site < b.site }
  (dies.find(a.position) else -1) < (dies.find(b.position) else -1)
}

// Returns the results that are owed, in the map's order and then by site.
pub fn owed(wafer: Wafer) -> List<Owed> {
  claim every each: Owed { result.has(each) == wafer.is_owed(each.site, each.position) }

  // The order is strict, so none is listed twice.
  claim result.strictly_sorted((a, b) => is_listed_before(wafer.dies.keys(), a, b))

  var found = List<Owed>()
  for position, die in wafer.dies {
    invariant every each: Owed {
      found.has(each) == (wafer.is_owed(each.site, each.position) and not _rest.has(each.position))
    }

    invariant found.strictly_sorted((a, b) => is_listed_before(wafer.dies.keys(), a, b))

    found.append(die.silent_sites().map(site => Owed { site, position }))
  }

  found
}

// The same results leave the same things missing, whichever site is faster.
pub proof fn arrival_order_keeps_missing(a: Wafer, b: Wafer) {
  require differ_only_in_arrival(a, b)
  claim owed(a) == owed(b)
  claim a.was_tested_cold() == b.was_tested_cold()

  same_members_sorted(owed(a), owed(b), (one, other) => is_listed_before(a.dies.keys(), one, other))
}
