// One die: the sites that cover it, the results that they reported, and its final bin.
import ./results { Bin, Result, Site, pick }

pub type Die {
  pub readonly sites: List<Site>,
  pub readonly results: List<Result> = [],  // those from after any warm-up
  pub readonly warm_ups: List<Result> = [],
  pub readonly kept: Result? = none,  // the result that gives the die its final bin
}
  // A die is untested until it has a result from after the warm-up, and then its bin is one that
  // was reported. The only warm-up result that it can keep is a hard fail.
  claim match @kept {
    none => @results.is_empty()
    some(kept) => not @results.is_empty()
      and (@results.has(kept) or (@warm_ups.has(kept) and kept.bin.kind is :hard_fail))
  }

  // Only the sites that cover a die have a say in its bin.
  claim every each in @results { @sites.has(each.site) }
  claim every each in @warm_ups { @sites.has(each.site) }

  // The rule has been applied to all of the results.
  claim if @kept is some(kept) {
    every each in @results { not each.outranks(kept) }
  }

  // It has also been applied to the warm-up's hard fails, which no retest replaces.
  claim if @kept is some(kept) {
    every each in @warm_ups {
      if each.bin.kind is :hard_fail { not each.outranks(kept) }
    }
  }

pub fn Die.untested(take sites: List<Site>) -> Die {
  claim result.sites == old sites and result.results.is_empty() and result.warm_ups.is_empty()

  Die { sites }
}

// Returns the final bin, or none if the die is untested.
pub fn Die.bin(self) -> Bin? {
  claim (result is none) == @results.is_empty()
  claim if result is some(bin) {
    any each in @results + @warm_ups { each.bin == bin and @kept == each }
  }

  @kept?.bin
}

// Returns the sites that cover the die and haven't reported on it since any warm-up, once each and
// in order.
pub fn Die.silent_sites(self) -> List<Site> {
  claim every site: Site {
    result.has(site) == (@sites.has(site) and not any each in @results { each.site == site })
  }

  claim result.strictly_sorted((a, b) => a < b)

  // Most dies have one site, which has reported, and they needn't pay for a Set.
  if @sites.size == 1 and not @results.is_empty() { return [] }

  var silent = Set.of(@sites)
  for at, reported in @results {
    invariant every site: Site {
      silent.has(site)
        == (@sites.has(site) and not any each in @results[..at] { each.site == site })
    }

    _ = silent.swap_remove(reported.site)
  }

  silent.keys().sorted()
}

// Returns the number of its warm-up results, less one if it kept one.
pub fn Die.left_out_count(self) -> Int {
  @warm_ups.size - if @kept is some(kept) and @warm_ups.has(kept) { 1 } else { 0 }
}

pub fn Die.record(edit self, new: Result) {
  proved require @sites.has(new.site)
  claim @results == old @results + [new] and @warm_ups == old @warm_ups and @sites == old @sites

  // The die is about to get its first bin, so the warm-up's hard fails begin to count.
  if @results.is_empty() {
    for early in @warm_ups {
      if early.bin.kind is :hard_fail { @kept = pick(@kept, early) }
    }
  }

  @results.push(new)
  @kept = pick(@kept, new)
}

pub fn Die.record_warm_up(edit self, new: Result) {
  proved require @sites.has(new.site)
  claim @warm_ups == old @warm_ups + [new] and @results == old @results and @sites == old @sites

  @warm_ups.push(new)
  if new.bin.kind is :hard_fail and not @results.is_empty() { @kept = pick(@kept, new) }
}

// A die that ever failed hard isn't shipped, and no later retest gives it another bin.
pub proof fn hard_fail_stands(die: Die, failed: Result) {
  require die.results.has(failed) or (die.warm_ups.has(failed) and not die.results.is_empty())
  require failed.bin.kind is :hard_fail
  claim die.kept is some(kept)
    and kept.bin.kind is :hard_fail
    and kept.touchdown <= failed.touchdown
}

// A die is scrapped for a contact failure only if that's all it had after any warm-up, and nothing
// came later.
pub proof fn contact_failure_gives_way(die: Die, other: Result) {
  require die.results.has(other)
  claim if die.kept is some(kept) and kept.bin.kind is :contact {
    other.bin.kind is :contact and other.touchdown <= kept.touchdown
  }
}

// A good die isn't scrapped: one that passed, and never failed hard, ends as a pass.
pub proof fn pass_stands(die: Die, passed: Result) {
  require die.results.has(passed), passed.bin.kind is :pass
  require every each in die.results + die.warm_ups { each.bin.kind is not :hard_fail }
  claim die.kept is some(kept) and kept.bin.kind is :pass
}

// Spells out the order apart from `Result.order`, so that a slip there can't change it too.
pub spec fn is_earlier(a: Result, b: Result) -> Bool {
  if a.touchdown != b.touchdown { return a.touchdown < b.touchdown }
  if a.site != b.site { return a.site < b.site }
  if a.line != b.line { return a.line < b.line }
  a.bin.number < b.bin.number
}

// Of several hard fails or passes a die keeps the earliest, and of contact failures the latest.
pub proof fn ties_go_by_time(die: Die, other: Result) {
  require die.results.has(other) or (die.warm_ups.has(other) and other.bin.kind is :hard_fail)
  claim if die.kept is some(kept) and kept.bin.kind == other.bin.kind {
    if kept.bin.kind is :contact {
      not is_earlier(kept, other)
    } else {
      not is_earlier(other, kept)
    }
  }
}

// The same results leave a die with the same one kept, in whatever order they arrived.
pub proof fn arrival_order_is_ignored(a: Die, b: Die) {
  require every each in a.results { b.results.has(each) }
  require every each in b.results { a.results.has(each) }
  require every each in a.warm_ups { b.warm_ups.has(each) }
  require every each in b.warm_ups { a.warm_ups.has(each) }
  claim a.bin() == b.bin() and a.kept?.site == b.kept?.site
  claim if a.kept?.position == b.kept?.position { a.kept == b.kept }
}
