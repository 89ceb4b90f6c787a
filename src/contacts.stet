// How often each site failed to make contact, even where a retest has since replaced the failure.
import ./results { Site }
import ./wafer { Wafer, is_covered }

// A site's results on the dies that it covers, and the contact failures among them.
pub data Contacts { results: Int = 0, failures: Int = 0 }

pub spec fn results_from(wafer: Wafer, site: Site) -> Int {
  wafer.arrived.count(each => each.site == site and is_covered(wafer.dies, each))
}

pub spec fn failures_from(wafer: Wafer, site: Site) -> Int {
  wafer.arrived.count(each => {
    each.site == site and is_covered(wafer.dies, each) and each.bin.kind is :contact
  })
}

// The counts for each of a wafer's sites.
pub type SiteContacts { by_site: Map<Site, Contacts> }

pub fn SiteContacts.of(self, site: Site) -> Contacts { @by_site.get(site) else Contacts {} }

pub fn count(wafer: Wafer) -> SiteContacts {
  claim every site: Site { result.of(site).results == results_from(wafer, site) }
  claim every site: Site { result.of(site).failures == failures_from(wafer, site) }

  var by_site = Map<Site, Contacts>()
  for _, die in wafer.dies {
    for each in die.results {
      edit contacts = by_site.get_or_insert(each.site, Contacts {})
      contacts.results += 1
      if each.bin.kind is :contact { contacts.failures += 1 }
    }
  }

  SiteContacts { by_site }
}
