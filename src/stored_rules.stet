// The rules that every change to the stored data has to pass. `rules` lists them by subject, and
// their functions follow in the same order. Some look like the code that they check, and are kept
// apart from it so that one slip can't change both.
part of state

pub State is saved_state.Stored {
  keeps_files = true

  // A token may be revoked while a request that used it is running.
  fn check_caller(self, user: saved_state.AppUser, _now: Moment) {
    hash = user.key_hash else return
    if @accounts.get(user.id)?.token_hash != hash { fail error.new(401, code: "token_revoked") }
  }

  // A `proved require` is proved of every route only if it stands here, and not in a helper.
  // The helpers are `inline` so that those proofs can follow each row through a route's loops.
  fn rules(before: State, after: State, edit tx: Tx) {
    // A new table won't compile until it's listed here.
    State { accounts: _, disk_log, disks: _, files: _, goal_bytes, policy, sites } = after
    speaker = before.site_of(tx.user_id)

    // The set-up and the goal.
    are_elsewhere = sites.all_changes(before.sites, (name, _, _) => name != names.summit)
    tx.guard_rule("the summit is never a site", are_elsewhere)
    tx.guard_rule("an account keeps its role and its site", roles_are_fixed(before, after))

    is_admin = tx.role == admin_role
    tx.guard_rule("only the admin sets the policy", policy == before.policy or is_admin)
    tx.guard_rule(
      "only the operator sets the goal",
      goal_bytes == before.goal_bytes or before.accounts.get(tx.user_id)?.role == :operator,
    )

    // The files on the mountain.
    fits = after.room() >= 0 or after.used_bytes() <= before.used_bytes()
    tx.guard_rule("files stay within the mountain's capacity", fits)

    kept_files =
      tx.keeps_rule("an exposure is never forgotten or replaced", files_are_fixed(before, after))
    proved require kept_files

    kept_safe = tx.keeps_rule(
      "a file is cleared only when enough sites have it",
      clearings_are_safe(before, after),
    )
    proved require kept_safe

    // The copies in the sites' own storage.
    kept_sites = tx.keeps_rule(
      "only a site confirms its own copy",
      sites_speak_for_themselves(before, after, speaker),
    )
    proved require kept_sites

    kept_attempts = tx.keeps_rule(
      "withdrawing a copy ends its attempt, which never resumes",
      attempts_are_final(before, after),
    )
    proved require kept_attempts

    // The disks.
    tx.guard_rule("a disk's history is fixed", disk_log.all_old_rows(before.disk_log, _ => false))

    kept_trips = tx.keeps_rule(
      "a disk that leaves a place never resumes that trip",
      trips_are_final(before, after),
    )
    proved require kept_trips

    kept_bookings =
      tx.keeps_rule("a booking is for one trip, at the summit", bookings_end(before, after))
    proved require kept_bookings

    // The copies on disks.
    kept_records =
      tx.keeps_rule("a file never forgets a disk that it was on", records_stay(before, after))
    proved require kept_records

    kept_true = tx.keeps_rule(
      "a disk's copy changes only by a load or removal at the summit, a check at its site, or a loss",
      records_are_true(before, after, speaker),
    )
    proved require kept_true

    kept_checks = tx.keeps_rule(
      "only the site that has a disk checks it, on its current trip",
      checks_are_current(before, after, speaker),
    )
    proved require kept_checks

    kept_losses = tx.keeps_rule(
      "a loss covers every disk that may be at its site",
      losses_cover_disks(before, after),
    )
    proved require kept_losses

    // The copies that cleared files need.
    kept_removals = tx.keeps_rule(
      "no removal takes a copy that a cleared file needs",
      removals_are_safe(before, after),
    )
    proved require kept_removals

    kept_wipes =
      tx.keeps_rule("no wipe takes a copy that a cleared file needs", wipes_are_safe(before, after))
    proved require kept_wipes
  }
}

inline fn roles_are_fixed(before: State, after: State) -> Bool {
  after.accounts.all_changes(
    before.accounts,
    (_, was, now) => was is none or was?.role == now?.role,
  )
}

inline fn files_are_fixed(before: State, after: State) -> Bool {
  after.files.all_changes(before.files, (_, was, now) => {
    file = now else return false
    earlier = was else return file.holds_original()
    file.fingerprint == earlier.fingerprint
      and (file.local == earlier.local or file.local is none or file.holds_original())
  })
}

inline fn clearings_are_safe(before: State, after: State) -> Bool {
  after.files.all_changes(before.files, (_, was, now) => {
    (some(earlier), some(file)) = (was, now) else return true
    earlier.local is none or file.local is not none or after.is_safe(file)
  })
}

inline fn sites_speak_for_themselves(before: State, after: State, speaker: Text?) -> Bool {
  after.files.all_changes(before.files, (_, was, now) => {
    file = now else return true
    file.site_copies.all((site, kept) => {
      kept.standing != :confirmed
        or speaker == site
        or (was is some(earlier) and earlier.site_copies.get(site) == kept)
    })
  })
}

inline fn attempts_are_final(before: State, after: State) -> Bool {
  after.files.all_changes(before.files, (_, was, now) => {
    (some(earlier), some(file)) = (was, now) else return true
    earlier.site_copies.all((site, _) => file.site_copies.has(site))
      and file.site_copies.all((site, kept) => {
        prior = earlier.site_copies.get(site)
        attempt = prior?.attempt else 1
        must_end = kept.standing is :mismatched | :lost
          or (prior?.standing == :confirmed and kept.standing != :confirmed)
        prior == kept or kept.attempt > attempt or (kept.attempt == attempt and not must_end)
      })
  })
}

inline fn trips_are_final(before: State, after: State) -> Bool {
  after.disks.all_changes(before.disks, (_, was, now) => {
    disk = now else return false
    earlier = was else return true
    disk.trip > earlier.trip
      or (disk.trip == earlier.trip
        and (earlier.place is not :at(_) or disk.place == earlier.place))
  })
}

inline fn bookings_end(before: State, after: State) -> Bool {
  after.disks.all_changes(before.disks, (_, was, now) => {
    disk = now else return true
    disk.booking is none or (disk.place == :at(:summit) and was?.trip == disk.trip)
  })
}

// The rules about removals and wipes go by these records, so they're only as good as these are.
inline fn records_stay(before: State, after: State) -> Bool {
  after.files.all_changes(before.files, (_, was, now) => {
    (some(earlier), some(file)) = (was, now) else return true
    earlier.disk_copies.all((label, _) => file.disk_copies.has(label))
  })
}

inline fn records_are_true(before: State, after: State, speaker: Text?) -> Bool {
  after.files.all_changes(before.files, (_, was, now) => {
    file = now else return true
    file.disk_copies.all((label, on_disk) => {
      prior = if was is some(earlier) { earlier.disk_copies.get(label) } else { none }
      if prior == on_disk { return true }
      disk = after.disks.get(label) else return false
      if is_load(on_disk, file, disk) { return true }

      // What else may happen to a copy in the present load depends on where its disk is.
      (some(earlier), some(recorded)) = (was, prior) else return false
      recorded.load == disk.load and match disk.place {
        :at(:summit) => on_disk == taken_off
        :at(:site(site)) => is_news_at_site(
          recorded,
          on_disk,
          disk,
          may_withdraw: ends_attempt(site, earlier, file),
          may_check: speaker == site,
        )
        :bound_for(_) | :missing => is_news_while_away(recorded, on_disk, disk, earlier, file)
      }
    })
  })
}

fn is_load(on_disk: DiskCopy, file: Exposure, disk: Disk) -> Bool {
  disk.place == :at(:summit)
    and on_disk == DiskCopy { load: disk.load, check: :unchecked }
    and file.local is not none
}

// The site that has the disk may have lost the file, checked the copy, or both.
fn is_news_at_site(
  prior: DiskCopy,
  on_disk: DiskCopy,
  disk: Disk,
  may_withdraw: Bool,
  may_check: Bool,
) -> Bool {
  is_withdrawal = may_withdraw and on_disk.withdrawn_on == disk.trip
  is_check = may_check and match on_disk.check {
    :unchecked => false
    :passed(_, _) => not prior.has_failed_on_this_trip(disk)
    :failed => on_disk.failed_on == disk.trip
  }

  on_disk.load == prior.load
    and on_disk.bars == prior.bars
    and (is_withdrawal or on_disk.withdrawn_on == prior.withdrawn_on)
    and (is_check or (on_disk.check == prior.check and on_disk.failed_on == prior.failed_on))
}

// A disk that's away may turn up at any site, so any site's loss may add a bar for this trip.
fn is_news_while_away(
  prior: DiskCopy,
  on_disk: DiskCopy,
  disk: Disk,
  earlier: Exposure,
  file: Exposure,
) -> Bool {
  on_disk == DiskCopy { ..prior, bars: on_disk.bars }
    and prior.bars.all(bar => on_disk.bars.has(bar))
    and on_disk.bars.all(bar => {
      prior.bars.has(bar) or (bar.trip == disk.trip and ends_attempt(bar.site, earlier, file))
    })
}

fn ends_attempt(site: Str, earlier: Exposure, file: Exposure) -> Bool {
  file.attempt_at(site) > earlier.attempt_at(site)
}

inline fn checks_are_current(before: State, after: State, speaker: Text?) -> Bool {
  after.files.all_changes(before.files, (_, was, now) => {
    file = now else return true
    file.disk_copies.all((label, on_disk) => {
      :passed(site, trip) = on_disk.check else return true
      prior = if was is some(earlier) { earlier.disk_copies.get(label) } else { none }
      if prior?.check == on_disk.check and prior?.load == on_disk.load { return true }
      disk = after.disks.get(label) else return false
      speaker == site
        and disk.place == :at(:site(site))
        and disk.trip == trip
        and disk.load == on_disk.load
    })
  })
}

inline fn losses_cover_disks(before: State, after: State) -> Bool {
  after.files.all_changes(before.files, (_, was, now) => {
    file = now else return true
    file.site_copies.all((site, kept) => {
      if kept.standing != :lost { return true }
      if was is some(earlier) and earlier.site_copies.get(site) == kept { return true }
      file.disk_copies.all((label, on_disk) => {
        disk = after.disks.get(label) else return true
        if on_disk.load == disk.load and disk.is_away() {
          return on_disk.is_barred_from(site, disk.trip)
        }

        not on_disk.is_at(site, disk) or on_disk.withdrawn_on == disk.trip
      })
    })
  })
}

inline fn removals_are_safe(before: State, after: State) -> Bool {
  after.files.all_changes(before.files, (_, was, now) => {
    (some(earlier), some(file)) = (was, now) else return true
    keeps_all = file.disk_copies.all((label, on_disk) => {
      on_disk.load is not none or earlier.disk_copies.get(label)?.load is none
    })

    if keeps_all or file.local is not none or after.is_safe(file) { return true }
    keeps_undamaged = file.disk_copies.all((label, on_disk) => {
      prior = earlier.disk_copies.get(label)
      on_disk.load is not none or prior?.load is none or prior?.check == :failed
    })

    keeps_undamaged and not custody.confirmed_sites(file, after.disks).is_empty()
  })
}

inline fn wipes_are_safe(before: State, after: State) -> Bool {
  after.disks.all_changes(before.disks, (label, was, now) => {
    (some(earlier), some(disk)) = (was, now) else return true
    disk.load == earlier.load
      or (disk.load > earlier.load
        and disk.trip > earlier.trip
        and not after.misses_load(label, earlier.load))
  })
}
