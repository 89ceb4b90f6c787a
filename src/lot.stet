// A lot: a map for each of its wafers, and the results for wafers that it doesn't list.
import maps
import ./conflicts
import ./missing
import ./report
import ./results { Bin, Result, WaferId }
import ./wafer { Group, Wafer, differ_only_in_arrival, has_one_kind_per_bin, has_same_map }

// A result, and the wafer that its row names.
pub data WaferResult { wafer: WaferId, result: Result }

pub type Lot {
  // The one map, with the one warm-up, that every wafer starts from.
  pub readonly untested: Wafer,
  pub readonly wafers: Map<WaferId, Wafer>,
  pub readonly strays: List<WaferResult> = [],

  // Every result that has been applied, in the order of arrival.
  pub readonly arrived: ProofOnly<List<WaferResult>> = proof_only([]),
}
  claim not @wafers.is_empty()
  claim every _, wafer in @wafers { has_same_map(wafer, @untested) }
  claim every _, wafer in @wafers { wafer.warm_up == @untested.warm_up }

  // A wafer has all of its own results, and no others.
  claim every id, wafer in @wafers { wafer.arrived == results_for(@arrived, id) }
  claim @strays == @arrived.filter(each => not @wafers.has(each.wafer))

  // No result is lost, or counted for two wafers.
  claim @wafers.values().sum(wafer => wafer.arrived.size) + @strays.size == @arrived.size

// What's left of a lot's results once the other wafers' are deleted.
pub spec fn results_for(arrived: [WaferResult], id: WaferId) -> [Result] {
  arrived.filter(each => each.wafer == id).map(each => each.result)
}

pub fn Lot.new(ids: [WaferId], untested: Wafer) -> Lot {
  proved require not ids.is_empty() and ids.all_distinct(id => id)
  proved require untested.arrived.size == 0
  claim result.arrived.size == 0 and identical(result.untested, untested)
  claim result.wafers.keys() == ids

  var wafers = Map<WaferId, Wafer>()
  for at, id in ids {
    invariant wafers.keys() == ids[..at]
    invariant wafers.values().sum(wafer => wafer.arrived.size) == 0

    wafers[id] = untested
  }

  Lot { untested, wafers }
}

pub fn Lot.apply(edit self, new: WaferResult) {
  claim @arrived == old @arrived + [new]
  claim @wafers.keys() == (old @wafers).keys() and identical(@untested, old @untested)

  // No other wafer changes.
  claim every other: WaferId {
    other == new.wafer or identical(@wafers.get(other), (old @wafers).get(other))
  }

  @arrived = proof_only(@arrived + [new])
  if edit @wafers.get(new.wafer) is some(wafer) {
    wafer.apply(new.result)
  } else {
    @strays.push(new)
  }
}

// The number of the lot's dies in a group, counted from the wafers' maps.
pub spec fn Lot.total(self, group: Group) -> Int {
  @wafers.values().sum(wafer => wafer.total(group))
}

pub fn Lot.count(self, group: Group) -> Int {
  claim result == @total(group)

  Int(maps.sum(@wafers, wafer => wafer.count(group)))
}

pub fn Lot.die_count(self) -> Int {
  claim result == @wafers.values().sum(wafer => wafer.dies.size)

  Int(maps.sum(@wafers, wafer => wafer.dies.size))
}

pub fn Lot.left_out_count(self) -> Int { Int(maps.sum(@wafers, wafer => wafer.left_out_count())) }

// Returns the bins that hold a die of any wafer, once each and in the order of their numbers.
pub fn Lot.bins(self) -> List<Bin> {
  claim every bin: Bin {
    result.has(bin) == any _, wafer in @wafers { wafer.total(:bin(bin)) > 0 }
  }

  claim result.all_distinct(bin => bin)
  claim result.sorted((a, b) => a.number < b.number)

  var bins = Set<Bin>()
  for _, wafer in @wafers {
    invariant every bin in bins {
      any _, each in @wafers { each.total(:bin(bin)) > 0 }
    }

    invariant every id, each in @wafers {
      _rest.has(id) or every bin: Bin {
        if each.total(:bin(bin)) > 0 { bins.has(bin) }
      }
    }

    bins.extend(wafer.bins())
  }

  bins.keys().sorted_by(bin => bin.number)
}

// No wafer's results affect another's reports. They're those of a wafer that's merged alone, from
// the same map and warm-up and just its own results, in any order.
pub proof fn wafer_is_as_if_alone(lot: Lot, id: WaferId, alone: Wafer) {
  require lot.wafers.has(id),
    has_same_map(alone, lot.untested),
    alone.warm_up == lot.untested.warm_up
  require is_permutation(alone.arrived, results_for(lot.arrived, id))
  require has_one_kind_per_bin(alone.arrived)

  spec wafer = lot.wafers[id]
  claim report.map_csv(alone) == report.map_csv(wafer)
  claim if alone.sites() returns _ and wafer.sites() returns _ {
    report.summary_csv(alone) == report.summary_csv(wafer)
  }

  claim report.conflicts_csv(conflicts.list(alone)) == report.conflicts_csv(conflicts.list(wafer))
  claim missing.owed(alone) == missing.owed(wafer)
  claim alone.lacks_warm_up() == wafer.lacks_warm_up()

  // So each report is the same for the reason that it is in any order of arrival.
  prove differ_only_in_arrival(alone, wafer)
  report.arrival_order_keeps_map_csv(alone, wafer)
  report.arrival_order_keeps_summary_csv(alone, wafer)
  report.arrival_order_keeps_conflicts_csv(alone, wafer)
  missing.arrival_order_keeps_missing(alone, wafer)
}
