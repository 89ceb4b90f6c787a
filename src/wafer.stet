// The wafer map, and the summary counts that are kept in step with it.
import maps
import ./die { Die, arrival_order_is_ignored }
import ./results { Bin, Position, Result, Site, Touchdown }

// The dies that one of the summary's counts is about. A site's dies are those whose final bin came
// from that site.
pub type Group = untested | bin(Bin) | site(Site) | site_bin(Site, Bin)

pub type Wafer {
  // The last touchdown of the warm-up, if there is one.
  pub readonly warm_up: Touchdown?,
  pub readonly dies: Map<Position, Die> = Map(),
  counts: Map<Group, Int> = Map(),

  // The results from a site whose footprint doesn't cover the die.
  pub readonly misplaced: List<Result> = [],

  // Every result that has been applied, in the order of arrival.
  pub readonly arrived: ProofOnly<List<Result>> = proof_only([]),
}
  // Every count in the summary equals the map's total.
  claim every group: Group {
    (@counts.get(group) else 0) == maps.count(@dies, die => is_in(die.kept, group))
  }

  // A die holds no other die's results.
  claim every position, die in @dies {
    (every each in die.results { each.position == position })
      and every each in die.warm_ups { each.position == position }
  }

  // No result is lost, repeated or made up: each is with its die, or else with the misplaced ones.
  claim every position, die in @dies {
    die.results == @arrived.filter(
      each => each.position == position
        and die.sites.has(each.site)
        and not is_warm_up(each, @warm_up)
    )
  }

  claim every position, die in @dies {
    die.warm_ups == @arrived.filter(
      each => each.position == position and die.sites.has(each.site) and is_warm_up(each, @warm_up)
    )
  }

  claim every each: Result {
    @misplaced.count_of(each) == if is_covered(@dies, each) { 0 } else { @arrived.count_of(each) }
  }

// Whether a result's die is on the map, and in the footprint of its site.
pub spec fn is_covered(dies: Map<Position, Die>, each: Result) -> Bool {
  dies.get(each.position) is some(die) and die.sites.has(each.site)
}

pub spec fn is_warm_up(each: Result, warm_up: Touchdown?) -> Bool {
  warm_up is some(last) and each.touchdown <= last
}

// Whether the map says that a site covers a die, and no result for that die has come from that
// site, other than in the warm-up.
pub spec fn Wafer.is_owed(self, site: Site, position: Position) -> Bool {
  (@dies.get(position) is some(die) and die.sites.has(site)) and not any each in @arrived {
    each.site == site and each.position == position and not is_warm_up(each, @warm_up)
  }
}

// Whether a warm-up was asked for and a die was tested, though no site reported on any of its dies
// in the warm-up. Then the wafer's first touchdowns may have been merged. This is the spec of
// `missing.lacks_warm_up`.
pub spec fn Wafer.lacks_warm_up(self) -> Bool {
  @warm_up is not none
    and (any _, die in @dies { die.kept is not none })
    and not any each in @arrived { is_covered(@dies, each) and is_warm_up(each, @warm_up) }
}

spec fn is_in(kept: Result?, group: Group) -> Bool {
  match group {
    :untested => kept is none
    :bin(bin) => kept is some(it) and it.bin == bin
    :site(site) => kept is some(it) and it.site == site
    :site_bin(site, bin) => kept is some(it) and it.site == site and it.bin == bin
  }
}

// The number of dies in a group, counted from the map itself.
pub spec fn Wafer.total(self, group: Group) -> Int {
  maps.count(@dies, die => is_in(die.kept, group))
}

// Returns an untested wafer. `footprints` has the sites that cover each die.
pub fn Wafer.new(footprints: Map<Position, List<Site>>, warm_up: Touchdown?) -> Wafer {
  claim result.misplaced.is_empty() and result.arrived.size == 0 and result.warm_up == warm_up
  claim result.dies.keys() == footprints.keys()
  claim every position: Position {
    result.dies.get(position) == footprints.get(position).map(sites => Die.untested(sites))
  }

  var wafer = Wafer { warm_up }
  for position, sites in footprints {
    wafer.dies[position] = Die.untested(sites)
    adjust(edit wafer.counts, none, 1)
  }

  wafer
}

pub fn Wafer.count(self, group: Group) -> Int {
  claim result == @total(group)

  @counts.get(group) else 0
}

// Returns the number of warm-up results that were left out. A misplaced result isn't one of them,
// since the warm-up makes no difference to it.
pub fn Wafer.left_out_count(self) -> Int {
  if @warm_up is none { return 0 }
  Int(maps.sum(@dies, die => die.left_out_count()))
}

// Returns the bins that hold at least one die, once each and in the order of their numbers.
pub fn Wafer.bins(self) -> List<Bin> {
  claim every _, die in @dies {
    if die.bin() is some(bin) { result.has(bin) }
  }

  claim every bin in result { @total(:bin(bin)) > 0 }
  claim every bin: Bin {
    if @total(:bin(bin)) > 0 { result.has(bin) }
  }

  claim result.all_distinct(bin => bin)
  claim result.sorted((a, b) => a.number < b.number)

  prove every _, die in @dies {
    if die.bin() is some(bin) { @counts.get(:bin(bin)) is some(count) and count > 0 }
  }

  @counts
    .filter_map((group, count) => if group is :bin(bin) and count > 0 { bin } else { none })
    .sorted_by(bin => bin.number)
}

// Returns the sites that cover at least one die, once each and in order.
pub fn Wafer.sites(self) -> List<Site> {
  claim every site in result {
    any _, die in @dies { die.sites.has(site) }
  }

  claim every _, die in @dies {
    every site in die.sites { result.has(site) }
  }

  claim result.strictly_sorted((a, b) => a < b)

  var sites = Set<Site>()
  for _, die in @dies {
    invariant every site in sites {
      any _, each in @dies { each.sites.has(site) }
    }

    invariant every position, each in @dies {
      _rest.has(position) or every site in each.sites { sites.has(site) }
    }

    sites.extend(die.sites)
  }

  sites.keys().sorted()
}

pub fn Wafer.apply(edit self, new: Result) {
  claim @arrived == old @arrived + [new] and @warm_up == old @warm_up

  // No die is added, dropped or moved.
  claim @dies.keys() == (old @dies).keys()

  // A result from outside its site's footprint is set aside, and changes nothing else.
  claim if not is_covered(old @dies, new) {
    identical(self, Wafer { ..old self, misplaced: old @misplaced + [new], arrived: @arrived })
  }

  // Any other result is added to its die's, and no other die changes.
  claim if is_covered(old @dies, new) {
    was = (old @dies)[new.position]
    now = @dies[new.position]
    @misplaced == old @misplaced
      and now.sites == was.sites
      and if is_warm_up(new, @warm_up) {
        now.warm_ups == was.warm_ups + [new] and now.results == was.results
      } else {
        now.results == was.results + [new] and now.warm_ups == was.warm_ups
      }
  }

  claim every other: Position {
    other == new.position or @dies.get(other) == (old @dies).get(other)
  }

  @arrived = proof_only(@arrived + [new])
  if edit @dies.get(new.position) is some(die) and die.sites.has(new.site) {
    adjust(edit @counts, die.kept, -1)
    if @warm_up is some(last) and new.touchdown <= last {
      die.record_warm_up(new)
    } else {
      die.record(new)
    }

    adjust(edit @counts, die.kept, 1)
  } else {
    @misplaced.push(new)
  }
}

// Adds `change` to each count that a die with this final result belongs to.
fn adjust(edit counts: Map<Group, Int>, kept: Result?, change: Int) {
  claim every group: Group {
    (counts.get(group) else 0)
      == ((old counts).get(group) else 0) + if is_in(kept, group) { change } else { 0 }
  }

  if kept is some(Result { site, bin, .. }) {
    counts.get_or_insert(:bin(bin), 0) += change
    counts.get_or_insert(:site(site), 0) += change
    counts.get_or_insert(:site_bin(site, bin), 0) += change
  } else {
    counts.get_or_insert(:untested, 0) += change
  }
}

// Whatever else arrives, the map never passes a die that one of its own sites has failed hard.
// Such a die is a hard fail, unless it's untested because it has only warm-up results.
pub proof fn bad_die_is_never_shipped(wafer: Wafer, failed: Result) {
  require wafer.arrived.has(failed), is_covered(wafer.dies, failed), failed.bin.kind is :hard_fail
  claim match wafer.dies[failed.position].kept {
    some(kept) => kept.bin.kind is :hard_fail
    none => every each in wafer.arrived {
      if each.position == failed.position and is_covered(wafer.dies, each) {
        is_warm_up(each, wafer.warm_up)
      }
    }
  }
}

// Nor does it pass a die on the strength of a touchdown that came before the card was hot.
pub proof fn warm_up_pass_is_never_shipped(wafer: Wafer, last: Touchdown) {
  require wafer.warm_up == last
  claim every _, die in wafer.dies {
    if die.kept is some(kept) and kept.bin.kind is :pass { kept.touchdown > last }
  }
}

// Whether two wafers have the same dies in the same order, covered by the same sites.
pub spec fn has_same_map(a: Wafer, b: Wafer) -> Bool {
  a.dies.keys() == b.dies.keys()
    and every position, die in a.dies { b.dies.get(position)?.sites == die.sites }
}

// Whether a bin number has one kind throughout, as it does under one `BinPlan`.
pub spec fn has_one_kind_per_bin(results: [Result]) -> Bool {
  every one in results {
    every other in results {
      if one.bin.number == other.bin.number { one.bin == other.bin }
    }
  }
}

// Whether two merges had the same wafer map, warm-up and results, perhaps in another order.
pub spec fn differ_only_in_arrival(a: Wafer, b: Wafer) -> Bool {
  has_same_map(a, b)
    and a.warm_up == b.warm_up
    and is_permutation(a.arrived, b.arrived)
    and has_one_kind_per_bin(a.arrived)
}

// Each die keeps the same result, whichever site is faster.
pub proof fn arrival_order_keeps_map(a: Wafer, b: Wafer) {
  require differ_only_in_arrival(a, b)
  claim every position: Position { a.dies.has(position) == b.dies.has(position) }
  claim every position, die in a.dies { b.dies[position].kept == die.kept } by {
    arrival_order_is_ignored(die, b.dies[position])
  }
}

// So the summary has the same counts.
pub proof fn arrival_order_keeps_totals(a: Wafer, b: Wafer) {
  require differ_only_in_arrival(a, b)
  claim every group: Group { a.total(group) == b.total(group) }

  arrival_order_keeps_map(a, b)
  prove every group: Group { a.total(group) == b.total(group) } by {
    same_kept_same_count(a.dies.values(), b.dies.values(), group)
  }
}

proof fn same_kept_same_count(a: [Die], b: [Die], group: Group) {
  require a.size == b.size, every i in 0..a.size { a[i].kept == b[i].kept }
  claim a.count(die => is_in(die.kept, group)) == b.count(die => is_in(die.kept, group))
}

// And it lists the same bins.
pub proof fn arrival_order_keeps_bins(a: Wafer, b: Wafer) {
  require differ_only_in_arrival(a, b)
  claim a.bins() == b.bins()

  arrival_order_keeps_totals(a, b)
  bins_were_reported(a)  // Each list has just the bins whose totals are above 0.
  bins_were_reported(b)
  prove every bin in a.bins() { b.bins().has(bin) }  // So b has all of a's bins,
  prove every bin in b.bins() { a.bins().has(bin) }  // and a has all of b's.

  // No two of them share a number, so both lists are in a strict order.
  prove every one in a.bins() {
    every other in a.bins() {
      if one.number == other.number { one == other }
    }
  }

  // There's only one such order.
  prove a.bins().strictly_sorted((one, other) => one.number < other.number)

  // The same goes for b.
  prove b.bins().strictly_sorted((one, other) => one.number < other.number)

  // So the lists are equal.
  same_members_sorted(a.bins(), b.bins(), (one, other) => one.number < other.number)
}

proof fn bins_were_reported(wafer: Wafer) {
  claim every bin in wafer.bins() {
    any each in wafer.arrived { each.bin == bin }
  }

  claim every bin: Bin {
    if wafer.total(:bin(bin)) > 0 { wafer.bins().has(bin) }
  }
}

// And the same sites.
pub proof fn arrival_order_keeps_sites(a: Wafer, b: Wafer) {
  require differ_only_in_arrival(a, b)
  claim a.sites() == b.sites()

  arrival_order_keeps_map(a, b)
  prove every site in a.sites() { b.sites().has(site) }
  prove every site in b.sites() { a.sites().has(site) }
  same_members_sorted(a.sites(), b.sites(), (one, other) => one < other)
}
