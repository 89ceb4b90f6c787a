// A lot: a map for each of its wafers, and the results for wafers that it doesn't list.
import maps
import ./results { Bin, Result, WaferId }
import ./wafer { Group, Wafer }

// A result, and the wafer that its row names.
pub data WaferResult { wafer: WaferId, result: Result }

pub type Lot {
  // The one map that every wafer starts from.
  pub readonly untested: Wafer,
  pub readonly wafers: Map<WaferId, Wafer>,
  pub readonly strays: List<WaferResult> = [],

  // Every result that has been applied, in the order of arrival.
  pub readonly arrived: ProofOnly<List<WaferResult>> = proof_only([]),
}
  claim every _, wafer in @wafers { has_same_map(wafer, @untested) }

  // A wafer has all of its own results, and no others.
  claim every id, wafer in @wafers { wafer.arrived == results_for(@arrived, id) }
  claim @strays == @arrived.filter(each => not @wafers.has(each.wafer))

  // No result is lost, or counted for two wafers.
  claim maps.sum(@wafers, wafer => wafer.arrived.size) + @strays.size == @arrived.size

// What's left of a lot's results once the other wafers' are deleted.
pub spec fn results_for(arrived: [WaferResult], id: WaferId) -> [Result] {
  arrived.filter(each => each.wafer == id).map(each => each.result)
}

// Whether two wafers have the same dies in the same order, covered by the same sites.
pub spec fn has_same_map(a: Wafer, b: Wafer) -> Bool {
  a.dies.keys() == b.dies.keys()
    and every position, die in a.dies { b.dies.get(position)?.sites == die.sites }
}

pub fn Lot.new(ids: [WaferId], untested: Wafer) -> Lot {
  proved require untested.arrived.size == 0
  claim result.arrived.size == 0 and identical(result.untested, untested)
  claim if ids.all_distinct(id => id) { result.wafers.keys() == ids }

  var wafers = Map<WaferId, Wafer>()
  for id in ids { wafers[id] = untested }
  Lot { untested, wafers }
}

pub fn Lot.apply(edit self, id: WaferId, new: Result) {
  claim @arrived == old @arrived + [WaferResult { wafer: id, result: new }]
  claim @wafers.keys() == (old @wafers).keys() and identical(@untested, old @untested)

  // No other wafer changes.
  claim every other: WaferId {
    other == id or identical(@wafers.get(other), (old @wafers).get(other))
  }

  @arrived = proof_only(@arrived + [WaferResult { wafer: id, result: new }])
  if edit @wafers.get(id) is some(wafer) {
    wafer.apply(new)
  } else {
    @strays.push(WaferResult { wafer: id, result: new })
  }
}

// The number of the lot's dies in a group, counted from the wafers' maps.
pub spec fn Lot.total(self, group: Group) -> Int { maps.sum(@wafers, wafer => wafer.total(group)) }

pub fn Lot.count(self, group: Group) -> Int {
  claim result == @total(group)

  Int(maps.sum(@wafers, wafer => wafer.count(group)))
}

pub fn Lot.die_count(self) -> Int {
  claim result == maps.sum(@wafers, wafer => wafer.dies.size)

  Int(maps.sum(@wafers, wafer => wafer.dies.size))
}

// Returns the bins that hold a die of any wafer, once each and in the order of their numbers.
pub fn Lot.bins(self) -> List<Bin> {
  claim every bin: Bin {
    result.has(bin) == any _, wafer in @wafers { wafer.total(:bin(bin)) > 0 }
  }

  claim result.all_distinct(bin => bin)
  claim result.sorted((a, b) => a.number < b.number)

  var bins = Set<Bin>()
  for _, wafer in @wafers { bins.extend(wafer.bins()) }
  bins.keys().sorted_by(bin => bin.number)
}
