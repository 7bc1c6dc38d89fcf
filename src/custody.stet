// Which copies count. Nothing here is stored: it's worked out from the file's row and the disks'
// rows each time, so a disk stops counting in the same change that moves it.
import server/store
import ./disk { Disk }
import ./exposure { DiskCopy, Exposure }

pub type Disks = store.Table<Text, Disk>

// Whether the site stands behind a copy of the file now. Either it has confirmed one in its own
// storage, or a disk is at the site whose present load it has checked on this very trip.
pub spec fn vouches(site: Text, file: Exposure, disks: Disks) -> Bool {
  file.site_copies.get(site)?.standing == :confirmed or any label, on_disk in file.disk_copies {
    disks.row(label) is some(disk)
      and disk.place is :at(:site(place))
      and place == site
      and on_disk.load == disk.load
      and on_disk.check is :passed(checker, trip)
      and checker == site
      and trip == disk.trip
  }
}

pub fn confirmed_sites(file: Exposure, disks: Disks) -> Set<Text> {
  claim every site: Text { result.has(site) == vouches(site, file, disks) }

  var sites = Set<Text>()
  for site, kept in file.site_copies {
    if kept.standing == :confirmed { sites.add(site) }
  }

  for label, on_disk in file.disk_copies {
    disk = disk_named(label, disks)
    if status_of(on_disk, disk) == :confirmed and disk.place is :at(:site(site)) { sites.add(site) }
  }

  sites
}

// The disk that a copy is on.
pub fn disk_named(label: Str, disks: Disks) -> Disk {
  disks.get(label) else panic("a disk is never removed")
}

pub type DiskCopyStatus = at_summit | in_transit | unchecked | confirmed | damaged | lost | wiped

pub fn status_of(on_disk: DiskCopy, disk: Disk) -> DiskCopyStatus {
  if on_disk.load != disk.load { return :wiped }
  if on_disk.check == :failed { return :damaged }
  match disk.place {
    :at(:summit) => :at_summit
    :at(:site(site)) => if on_disk.check == :passed(site, disk.trip) {
      :confirmed
    } else {
      :unchecked
    }
    :bound_for(_) => :in_transit
    :lost => :lost
  }
}
