// How often each site failed to make contact, even where a retest has since replaced the failure.
import ./results { Position, Result, Site, WaferId }
import ./wafer { Wafer, is_covered, is_warm_up }

// A site's results on the dies that it covers, after any warm-up, and the contact failures among
// them.
pub data Contacts { results: Int = 0, failures: Int = 0 }

spec fn is_counted(each: Result, site: Site, only_failures: Bool) -> Bool {
  each.site == site and (each.bin.kind is :contact or not only_failures)
}

spec fn is_merged(wafer: Wafer, each: Result) -> Bool {
  is_covered(wafer.dies, each) and not is_warm_up(each, wafer.warm_up)
}

// One of a site's two counts, taken from all the results that arrived for the wafer.
spec fn total(wafer: Wafer, site: Site, only_failures: Bool) -> Int {
  wafer.arrived.count(each => is_merged(wafer, each) and is_counted(each, site, only_failures))
}

// The counts for each of a wafer's sites.
pub type SiteContacts { by_site: Map<Site, Contacts> }

pub fn SiteContacts.of(self, site: Site) -> Contacts { @by_site.get(site) else Contacts {} }

spec fn held(by_site: Map<Site, Contacts>, site: Site, only_failures: Bool) -> Int {
  contacts = by_site.get(site) else return 0
  if only_failures { contacts.failures } else { contacts.results }
}

pub spec fn SiteContacts.is_for(self, wafer: Wafer) -> Bool {
  every site: Site {
    @of(site).results == total(wafer, site, false)
      and @of(site).failures == total(wafer, site, true)
  }
}

pub fn count(wafer: Wafer) -> SiteContacts {
  claim result.is_for(wafer)

  var by_site = Map<Site, Contacts>()
  spec var done: [Position] = []
  for position, die in wafer.dies {
    invariant every each: Position {
      done.has(each) == (wafer.dies.has(each) and not _rest.has(each))
    }

    invariant every site: Site {
      every only: Bool {
        held(by_site, site, only) == total_on(wafer, done, site, only)
      }
    }

    prove every site: Site {
      every only: Bool {
        total_on(wafer, done + [position], site, only)
          == total_on(wafer, done, site, only)
            + die.results.count(each => is_counted(each, site, only))
      }
    } by {
      one_more_die(wafer, done, position, site, only)
    }

    add_results(edit by_site, die.results)
    spec done = done + [position]
  }

  SiteContacts { by_site }
}

// Whether each of a lot's wafers has its own counts, under its ID and in the lot's order.
pub spec fn are_for(counted: Map<WaferId, SiteContacts>, wafers: Map<WaferId, Wafer>) -> Bool {
  counted.keys() == wafers.keys() and every id, each in counted { each.is_for(wafers[id]) }
}

pub fn count_each(wafers: Map<WaferId, Wafer>) -> Map<WaferId, SiteContacts> {
  claim are_for(result, wafers)

  var counted = Map<WaferId, SiteContacts>()
  for id, wafer in wafers { counted[id] = count(wafer) }
  counted
}

fn add_results(edit by_site: Map<Site, Contacts>, results: [Result]) {
  claim every site: Site {
    every only: Bool {
      held(by_site, site, only)
        == held(old by_site, site, only) + results.count(each => is_counted(each, site, only))
    }
  }

  for each in results {
    edit contacts = by_site.get_or_insert(each.site, Contacts {})
    contacts.results += 1
    if each.bin.kind is :contact { contacts.failures += 1 }
  }
}

// The part of `total` that's on these dies.
spec fn total_on(wafer: Wafer, dies: [Position], site: Site, only: Bool) -> Int {
  wafer.arrived.count(
    each => dies.has(each.position) and is_merged(wafer, each) and is_counted(each, site, only)
  )
}

proof fn one_more_die(wafer: Wafer, done: [Position], position: Position, site: Site, only: Bool) {
  require wafer.dies.has(position), not done.has(position)
  claim total_on(wafer, done + [position], site, only)
    == total_on(wafer, done, site, only)
      + wafer.dies[position].results.count(each => is_counted(each, site, only))

  die = wafer.dies[position]
  count_in_parts(
    wafer.arrived,
    each => (done + [position]).has(each.position)
      and is_merged(wafer, each)
      and is_counted(each, site, only),
    each => done.has(each.position) and is_merged(wafer, each) and is_counted(each, site, only),
    each => each.position == position
      and die.sites.has(each.site)
      and not is_warm_up(each, wafer.warm_up),
    each => is_counted(each, site, only),
  )
}

proof fn count_in_parts(
  results: [Result],
  in_whole: fn(Result) -> Bool,
  in_part: fn(Result) -> Bool,
  in_rest: fn(Result) -> Bool,
  test: fn(Result) -> Bool,
) {
  require every each in results {
    in_whole(each) == (in_part(each) or (in_rest(each) and test(each)))
      and not (in_part(each) and in_rest(each))
  }

  claim results.count(in_whole) == results.count(in_part) + results.filter(in_rest).count(test)
}
