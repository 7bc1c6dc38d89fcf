// Which copies count.
import ./disk { Disk }
import ./exposure { DiskCopy, Exposure }

// Whether the site stands behind a copy of the file now.
pub spec fn vouches(site: Text, file: Exposure) -> Bool {
  file.site_copies.get(site)?.standing == :confirmed
}

pub fn confirmed_sites(file: Exposure) -> Set<Text> {
  claim every site: Text { result.has(site) == vouches(site, file) }

  var sites = Set<Text>()
  for site, kept in file.site_copies {
    if kept.standing == :confirmed { sites.add(site) }
  }

  sites
}

pub type DiskCopyStatus = at_summit | in_transit | unchecked | lost

pub fn status_of(_on_disk: DiskCopy, disk: Disk) -> DiskCopyStatus {
  match disk.place {
    :at(:summit) => :at_summit
    :at(:site(_)) => :unchecked
    :bound_for(_) => :in_transit
    :lost => :lost
  }
}
