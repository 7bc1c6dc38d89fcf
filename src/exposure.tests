// Rows for the tests that have no server.

// A held file of priority 0, from that day of February.
pub fn fake_exposure(contents: Str = "x", instrument: Str = "camera", day: Int = 28) -> Exposure {
  night = Date { year: 2027, month: 2, day }
  Exposure(attachments.fake_file(contents), night, 0, instrument, Moment.epoch())
}

// The tests of the stored rules need rows that no method would make. None removes the record.
pub fn forge_site_copy(edit file: Exposure, site: Str, kept: SiteCopy?) {
  _ = file.site_copies.swap_remove(site)
  if kept is some(forged) { file.site_copies[site] = forged }
}

pub fn forge_disk_copy(edit file: Exposure, label: Str, on_disk: DiskCopy?) {
  _ = file.disk_copies.swap_remove(label)
  if on_disk is some(forged) { file.disk_copies[label] = forged }
}
