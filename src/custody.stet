// Which copies count.
import ./exposure { Exposure }

// Whether the site stands behind a copy of the file now.
pub spec fn vouches(site: Text, file: Exposure) -> Bool {
  file.site_copies.get(site)?.standing == :confirmed
}

pub fn confirmed_sites(file: Exposure) -> Set<Text> {
  claim every site: Text { result.has(site) == vouches(site, file) }

  var sites = Set<Text>()
  for site, kept in file.site_copies {
    if kept.standing == :confirmed { sites.add(site) }
  }

  sites
}
