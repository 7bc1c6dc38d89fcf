// The stored data, and the rules that every change to it has to pass.
import error
import json { Json }
import time { Date }
import server/saved_state { Tx }
import server/store
import ./custody
import ./disk { Disk, LogEntry }
import ./exposure { DiskCopy, Exposure, taken_off }
import ./names

// A place off the mountain that keeps copies independently of the other sites.
pub data Site { registered_at: Moment }

// The rank that the admin signs in with. Every account has 0.
pub const admin_role = 1

// An archive speaks for one site. A site may have several, and they count as one.
pub type Role = instrument | archive(site: Text) | technician | operator

pub fn Role.site(self) -> Text? {
  if self is :archive(site) { site } else { none }
}

// A revoked account stays, without its token, so that its name never comes to mean someone else.
pub data Account { role: Role, token_hash: Text? }

pub data AccountIndexes { token_hash: store.Index<Text> }

AccountIndexes is store.Indexes<Text, Account> {
  fn add_keys(edit self, _name: Text, account: Account) {
    if account.token_hash is some(hash) { @token_hash.add_unique(hash) }
  }
}

pub type SiteCount = Int where it >= 1

pub data Policy is Json { required_sites: SiteCount = 2, capacity_bytes: Size = 1_000_000_000_000 }

// If more sites than this are required, finding the files at risk reads every cleared file.
pub const max_indexed_sites = 4

pub data FileIndexes {
  held: store.Index<Bool>,  // It also totals the files' sizes.
  load: store.Index<(Text, Int)>,  // by disk and its load, with sizes too
  short_of: store.Index<Int>,  // cleared files, under each number that their archives fall short of
  night: store.Index<Date>,
}

FileIndexes is store.Indexes<Text, Exposure> {
  fn add_keys(edit self, _name: Text, file: Exposure) {
    claim every label, on_disk in file.disk_copies {
      if on_disk.load is some(load) { @load.has((label, load)) }
    }

    claim every is_held: Bool {
      @held.has(is_held) == ((old @held).has(is_held) or is_held == (file.local is not none))
    }

    claim every sites: Int {
      @short_of.has(sites)
        == ((old @short_of).has(sites)
          or (file.local is none and file.count_archives() < sites <= max_indexed_sites))
    }

    @held.add_amount(file.is_held(), file.fingerprint.size)
    @night.add(file.night)
    if not file.is_held() {
      archives = file.count_archives()
      for fewer in archives..max_indexed_sites {
        invariant every sites: Int {
          @short_of.has(sites)
            == ((old @short_of).has(sites) or archives < sites <= min(fewer, max_indexed_sites))
        }

        @short_of.add(fewer + 1)
      }
    }

    for label, on_disk in file.disk_copies {
      if on_disk.load is some(load) { @load.add_amount((label, load), file.fingerprint.size) }
    }
  }
}

// A table's key is its rows' name, unless it says otherwise.
pub type State {
  pub accounts: store.Table<Text, Account, store.InMemory, AccountIndexes> = store.Table(),
  pub disk_log: store.Table<(Text, Text), LogEntry> = store.Table(),  // by disk, oldest first
  pub disks: custody.Disks = store.Table(),
  pub files: store.Table<Text, Exposure, store.InMemory, FileIndexes> = store.Table(),
  pub goal_bytes: Size = 0,  // the room that the operator needs, or 0 for no goal
  pub policy: Policy = Policy {},
  pub sites: store.Table<Text, Site> = store.Table(),
}

pub State is store.Tables

pub const database = saved_state.Database<State>.new()

// The site that an account speaks for, if it's an archive's.
pub fn State.site_of(self, account: Str) -> Text? {
  claim if result is some(site) {
    @accounts.row(account)?.role is some(:archive(own)) and own == site
  }

  @accounts.get(account)?.role.site()
}

pub fn State.bytes_on(self, label: Str, disk: Disk) -> Size {
  @files.sum_by(it => it.load, (label, disk.load))
}

pub fn State.count_on(self, label: Str, disk: Disk) -> Int {
  @files.count_by(it => it.load, (label, disk.load))
}

pub fn State.used_bytes(self) -> Size { @files.sum_by(it => it.held, true) }

// This is negative if the admin has lowered the capacity below what's in use.
pub fn State.room(self) -> Int { @policy.capacity_bytes - @used_bytes() }

// Whether enough separate sites have confirmed the file for the mountain to do without it.
pub fn State.is_safe(self, file: Exposure) -> Bool {
  claim result == (custody.confirmed_sites(file, @disks).size >= @policy.required_sites)
  claim result == custody.has_sites(file, @disks, @policy.required_sites)

  // No policy lets the only copy go, and two required sites are never one site counted twice.
  claim if result {
    any site: Text { custody.vouches(site, file, @disks) }
  }

  claim if result and @policy.required_sites >= 2 {
    any a: Text {
      any b: Text {
        a != b and custody.vouches(a, file, @disks) and custody.vouches(b, file, @disks)
      }
    }
  }

  sites = custody.confirmed_sites(file, @disks)
  proof custody.counts_the_sites(sites, file, @disks, @policy.required_sites)
  sites.size >= @policy.required_sites
}

// Whether the file was cleared, and is short of sites now that this copy is wiped or taken off. A
// copy counts here even if it was never checked, since it may be the last one. A damaged one may
// have been misread, so it counts if no site has the file at all.
pub fn State.misses_copy(self, file: Exposure, gone: DiskCopy) -> Bool {
  claim result or file.local is not none or any site: Text { custody.vouches(site, file, @disks) }
  claim result
    == (file.local is none
      and not custody.has_sites(
        file,
        @disks,
        if gone.check == :failed { 1 } else { @policy.required_sites },
      ))

  if file.is_held() { return false }
  if gone.check != :failed { return not @is_safe(file) }
  sites = custody.confirmed_sites(file, @disks)
  proof custody.counts_the_sites(sites, file, @disks, 1)
  sites.is_empty()
}

// Whether any file misses the copy that it had in a load which has been wiped.
pub fn State.misses_load(self, label: Str, load: Int) -> Bool {
  claim if not result {
    every name: Text {
      if @files.row(name) is some(file)
          and file.local is none
          and file.disk_copies.get(label) is some(on_disk)
          and on_disk.load == load
          and on_disk.check != :failed {
        @is_safe(file)
      }
    }
  }

  // Whatever was said of a copy, it isn't given up while it may be all that's left of an exposure.
  claim if not result {
    every name: Text {
      if @files.row(name) is some(file) and file.disk_copies.get(label)?.load == load {
        file.local is not none or any site: Text { custody.vouches(site, file, @disks) }
      }
    }
  }

  for row in @files.all_with_key(it => it.load, (label, load)) {
    file = row.value()
    on_disk = file.disk_copies.get(label) else panic("the index has only the disk's files")
    if @misses_copy(file, on_disk) { return true }
  }

  false
}

// What would be saved if the disk were wiped. The tables are shared, so this costs little.
pub fn State.if_wiped(self, label: Str, disk: Disk) -> State {
  var wiped = copy self
  wiped.disks.put(label, Disk { ..disk, load: disk.load + 1 })
  wiped
}

pub State is saved_state.Stored {
  keeps_files = true

  // A token may be revoked while a request that used it is running.
  fn check_caller(self, user: saved_state.AppUser, _now: Moment) {
    hash = user.key_hash else return
    if @accounts.get(user.id)?.token_hash != hash { fail error.new(401, code: "token_revoked") }
  }

  fn rules(before: State, after: State, edit tx: Tx) {
    // A new table won't compile until it's listed here.
    State { accounts, disk_log, disks, files, goal_bytes, policy, sites } = after

    are_elsewhere = sites.all_changes(before.sites, (name, _, _) => name != names.summit)
    tx.guard_rule("the summit is never a site", are_elsewhere)

    roles_are_fixed = accounts.all_changes(before.accounts, (_, was, now) => {
      was is none or was?.role == now?.role
    })

    tx.guard_rule("an account keeps its role and its site", roles_are_fixed)

    files_are_fixed = files.all_changes(before.files, (_, was, now) => {
      file = now else return false
      earlier = was else return file.holds_original()
      file.fingerprint == earlier.fingerprint
        and (file.local == earlier.local or file.local is none or file.holds_original())
    })

    kept_files = tx.keeps_rule("an exposure is never forgotten or replaced", files_are_fixed)
    proved require kept_files

    only_safe_files_go = files.all_changes(before.files, (_, was, now) => {
      (some(earlier), some(file)) = (was, now) else return true
      earlier.local is none or file.local is not none or after.is_safe(file)
    })

    kept_safe =
      tx.keeps_rule("a file is cleared only when enough sites have it", only_safe_files_go)
    proved require kept_safe

    tx.guard_rule(
      "only the admin sets the policy",
      policy == before.policy or tx.role == admin_role,
    )

    tx.guard_rule(
      "only the operator sets the goal",
      goal_bytes == before.goal_bytes or before.accounts.get(tx.user_id)?.role == :operator,
    )

    fits = after.room() >= 0 or after.used_bytes() <= before.used_bytes()
    tx.guard_rule("files stay within the mountain's capacity", fits)

    speaker = before.site_of(tx.user_id)
    sites_speak_for_themselves = files.all_changes(before.files, (_, was, now) => {
      file = now else return true
      file.site_copies.all((site, kept) => {
        kept.standing != :confirmed
          or speaker == site
          or (was is some(earlier) and earlier.site_copies.get(site) == kept)
      })
    })

    kept_sites = tx.keeps_rule("only a site confirms its own copy", sites_speak_for_themselves)
    proved require kept_sites

    attempts_are_final = files.all_changes(before.files, (_, was, now) => {
      (some(earlier), some(file)) = (was, now) else return true
      earlier.site_copies.all((site, _) => file.site_copies.has(site))
        and file.site_copies.all((site, kept) => {
          prior = earlier.site_copies.get(site)
          attempt = prior?.attempt else 1
          is_withdrawn = kept.standing is :mismatched | :lost
            or (prior?.standing == :confirmed and kept.standing != :confirmed)
          prior == kept or kept.attempt > attempt or (kept.attempt == attempt and not is_withdrawn)
        })
    })

    kept_attempts =
      tx.keeps_rule("withdrawing a copy ends its attempt, which never resumes", attempts_are_final)
    proved require kept_attempts

    checks_are_current = files.all_changes(before.files, (_, was, now) => {
      file = now else return true
      file.disk_copies.all((label, on_disk) => {
        :passed(site, trip) = on_disk.check else return true
        prior = if was is some(earlier) { earlier.disk_copies.get(label) } else { none }
        if prior?.check == on_disk.check and prior?.load == on_disk.load { return true }
        disk = disks.get(label) else return false
        speaker == site
          and disk.place == :at(:site(site))
          and disk.trip == trip
          and disk.load == on_disk.load
      })
    })

    kept_checks = tx.keeps_rule(
      "only the site that has a disk checks it, on its current trip",
      checks_are_current,
    )
    proved require kept_checks

    // The rule about wipes goes by these records, so it's only as good as they are.
    records_stay = files.all_changes(before.files, (_, was, now) => {
      (some(earlier), some(file)) = (was, now) else return true
      earlier.disk_copies.all((label, _) => file.disk_copies.has(label))
    })

    kept_records = tx.keeps_rule("a file never forgets a disk that it was on", records_stay)
    proved require kept_records

    records_are_true = files.all_changes(before.files, (_, was, now) => {
      file = now else return true
      file.disk_copies.all((label, on_disk) => {
        prior = if was is some(earlier) { earlier.disk_copies.get(label) } else { none }
        if prior == on_disk { return true }
        disk = disks.get(label) else return false
        if on_disk == taken_off {
          return prior?.load == disk.load and disk.place == :at(:summit)
        }

        if on_disk.load != disk.load { return false }
        if disk.place == :at(:summit) {
          return on_disk == DiskCopy { load: disk.load, check: :unchecked }
            and file.local is not none
        }

        (some(earlier), some(recorded)) = (was, prior) else return false
        :at(:site(site)) = disk.place else {
          keeps_losses = recorded.away_losses.all(loss => on_disk.away_losses.has(loss))
          adds_true_ones = on_disk.away_losses.all(loss => {
            recorded.away_losses.has(loss)
              or (loss.trip == disk.trip
                and file.attempt_at(loss.site) > earlier.attempt_at(loss.site))
          })

          return on_disk == DiskCopy { ..recorded, away_losses: on_disk.away_losses }
            and keeps_losses
            and adds_true_ones
        }

        is_withdrawal =
          on_disk.withdrawn_on == disk.trip and file.attempt_at(site) > earlier.attempt_at(site)
        is_check = speaker == site and match on_disk.check {
          :unchecked => false
          :passed(_, _) => not recorded.has_failed_on_this_trip(disk)
          :failed => on_disk.failed_on == disk.trip
        }

        recorded.load == disk.load
          and on_disk.away_losses == recorded.away_losses
          and (is_withdrawal or on_disk.withdrawn_on == recorded.withdrawn_on)
          and (is_check
            or (on_disk.check == recorded.check and on_disk.failed_on == recorded.failed_on))
      })
    })

    kept_true = tx.keeps_rule(
      "a disk's copy changes only by a load or removal at the summit, a check at its site, or a loss",
      records_are_true,
    )
    proved require kept_true

    removals_are_safe = files.all_changes(before.files, (_, was, now) => {
      (some(earlier), some(file)) = (was, now) else return true
      keeps_all = file.disk_copies.all((label, on_disk) => {
        on_disk.load is not none or earlier.disk_copies.get(label)?.load is none
      })

      if keeps_all or file.local is not none or after.is_safe(file) { return true }
      keeps_undamaged = file.disk_copies.all((label, on_disk) => {
        prior = earlier.disk_copies.get(label)
        on_disk.load is not none or prior?.load is none or prior?.check == :failed
      })

      keeps_undamaged and not custody.confirmed_sites(file, disks).is_empty()
    })

    kept_removals =
      tx.keeps_rule("no removal takes a copy that a cleared file needs", removals_are_safe)
    proved require kept_removals

    losses_cover_disks = files.all_changes(before.files, (_, was, now) => {
      file = now else return true
      file.site_copies.all((site, kept) => {
        if kept.standing != :lost { return true }
        if was is some(earlier) and earlier.site_copies.get(site) == kept { return true }
        file.disk_copies.all((label, on_disk) => {
          disk = disks.get(label) else return true
          if on_disk.load == disk.load and disk.is_away() {
            return on_disk.has_away_loss(site, disk.trip)
          }

          not on_disk.is_at(site, disk) or on_disk.withdrawn_on == disk.trip
        })
      })
    })

    kept_losses =
      tx.keeps_rule("a loss covers every disk that may be at its site", losses_cover_disks)
    proved require kept_losses

    trips_are_final = disks.all_changes(before.disks, (_, was, now) => {
      disk = now else return false
      earlier = was else return true
      disk.trip > earlier.trip
        or (disk.trip == earlier.trip
          and (earlier.place is not :at(_) or disk.place == earlier.place))
    })

    kept_trips =
      tx.keeps_rule("a disk that leaves a place never resumes that trip", trips_are_final)
    proved require kept_trips

    bookings_end = disks.all_changes(before.disks, (_, was, now) => {
      disk = now else return true
      disk.booking is none or (disk.place == :at(:summit) and was?.trip == disk.trip)
    })

    kept_bookings = tx.keeps_rule("a booking is for one trip, at the summit", bookings_end)
    proved require kept_bookings

    wipes_are_safe = disks.all_changes(before.disks, (label, was, now) => {
      (some(earlier), some(disk)) = (was, now) else return true
      disk.load == earlier.load
        or (disk.load > earlier.load
          and disk.trip > earlier.trip
          and not after.misses_load(label, earlier.load))
    })

    kept_wipes = tx.keeps_rule("no wipe takes a copy that a cleared file needs", wipes_are_safe)
    proved require kept_wipes

    tx.guard_rule("a disk's history is fixed", disk_log.all_old_rows(before.disk_log, _ => false))
  }
}
