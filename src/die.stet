// One die: the sites that cover it, the results that they reported, and its final bin.
import ./results { Bin, Result, Site, pick }

pub type Die {
  pub readonly sites: List<Site>,
  pub readonly results: List<Result> = [],
  pub readonly kept: Result? = none,  // the result that gives the die its final bin
}
  // A die is untested until it has a result, and then its bin is one that was reported.
  claim match @kept {
    none => @results.is_empty()
    some(kept) => @results.has(kept)
  }

  // Only the sites that cover a die have a say in its bin.
  claim every each in @results { @sites.has(each.site) }

  // The rule has been applied to all of the results.
  claim if @kept is some(kept) {
    every each in @results { not each.outranks(kept) }
  }

pub fn Die.untested(take sites: List<Site>) -> Die { Die { sites } }

// Returns the final bin, or none if the die is untested.
pub fn Die.bin(self) -> Bin? {
  claim (result is none) == @results.is_empty()
  claim if result is some(bin) {
    any each in @results { each.bin == bin and @kept == each }
  }

  @kept?.bin
}

pub fn Die.record(edit self, new: Result) {
  proved require @sites.has(new.site)
  claim @results == old @results + [new] and @sites == old @sites

  @results.push(new)
  @kept = pick(@kept, new)
}

// A die that ever failed hard isn't shipped, and no later retest gives it another bin.
pub proof fn hard_fail_stands(die: Die, failed: Result) {
  require die.results.has(failed), failed.bin.kind is :hard_fail
  claim die.kept is some(kept)
    and kept.bin.kind is :hard_fail
    and kept.touchdown <= failed.touchdown
}

// A die is scrapped for a contact failure only if that's all it ever had, and nothing came later.
pub proof fn contact_failure_gives_way(die: Die, other: Result) {
  require die.results.has(other)
  claim if die.kept is some(kept) and kept.bin.kind is :contact {
    other.bin.kind is :contact and other.touchdown <= kept.touchdown
  }
}

// The same results give the same bin from the same site, in whatever order they arrived.
pub proof fn arrival_order_is_ignored(a: Die, b: Die) {
  require every each in a.results { b.results.has(each) }
  require every each in b.results { a.results.has(each) }
  claim a.bin() == b.bin() and a.kept?.site == b.kept?.site
}
