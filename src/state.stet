// The stored data. The rules that every change to it has to pass are in stored_rules.stet.
part stored_rules

import error
import json { Json }
import time { Date }
import server/saved_state { Tx }
import server/store
import ./custody
import ./disk { Disk, LogEntry }
import ./disk_copy { DiskCopy, taken_off }
import ./exposure { Exposure }
import ./names

// A place off the mountain that keeps copies independently of the other sites.
pub data Site { registered_at: Moment }

// The rank that the admin signs in with. Every account has 0.
pub const admin_role = 1

// An archive speaks for one site. A site may have several, and they count as one.
pub type Role = instrument | archive(site: Text) | technician | operator

pub fn Role.site(self) -> Text? {
  if self is :archive(site) { site } else { none }
}

// A revoked account stays, without its token, so that its name never comes to mean someone else.
pub data Account { role: Role, token_hash: Text? }

pub data AccountIndexes { token_hash: store.Index<Text> }

AccountIndexes is store.Indexes<Text, Account> {
  fn add_keys(edit self, _name: Text, account: Account) {
    if account.token_hash is some(hash) { @token_hash.add_unique(hash) }
  }
}

pub type SiteCount = Int where it >= 1

pub data Policy is Json { required_sites: SiteCount = 2, capacity_bytes: Size = 1_000_000_000_000 }

// If more sites than this are required, finding the files at risk reads every cleared file.
pub const max_indexed_sites = 4

pub data FileIndexes {
  held: store.Index<Bool>,  // It also totals the files' sizes.
  load: store.Index<(Text, Int)>,  // by disk and its load, with sizes too
  short_of: store.Index<Int>,  // cleared files, under each number that their archives fall short of
  night: store.Index<Date>,
}

FileIndexes is store.Indexes<Text, Exposure> {
  fn add_keys(edit self, _name: Text, file: Exposure) {
    claim every label, on_disk in file.disk_copies {
      if on_disk.load is some(load) { @load.has((label, load)) }
    }

    claim every is_held: Bool {
      @held.has(is_held) == ((old @held).has(is_held) or is_held == (file.local is not none))
    }

    claim every sites: Int {
      @short_of.has(sites)
        == ((old @short_of).has(sites)
          or (file.local is none and file.count_archives() < sites <= max_indexed_sites))
    }

    @held.add_amount(file.is_held(), file.fingerprint.size)
    @night.add(file.night)
    if not file.is_held() {
      archives = file.count_archives()
      for fewer in archives..max_indexed_sites {
        invariant every sites: Int {
          @short_of.has(sites)
            == ((old @short_of).has(sites) or archives < sites <= min(fewer, max_indexed_sites))
        }

        @short_of.add(fewer + 1)
      }
    }

    for label, on_disk in file.disk_copies {
      if on_disk.load is some(load) { @load.add_amount((label, load), file.fingerprint.size) }
    }
  }
}

// A table's key is its rows' name, unless it says otherwise.
pub type State {
  pub accounts: store.Table<Text, Account, store.InMemory, AccountIndexes> = store.Table(),
  pub disk_log: store.Table<(Text, Text), LogEntry> = store.Table(),  // by disk, oldest first
  pub disks: custody.Disks = store.Table(),
  pub files: store.Table<Text, Exposure, store.InMemory, FileIndexes> = store.Table(),
  pub goal_bytes: Size = 0,  // the room that the operator needs, or 0 for no goal
  pub policy: Policy = Policy {},
  pub sites: store.Table<Text, Site> = store.Table(),
}

pub State is store.Tables

pub const database = saved_state.Database<State>.new()

// The site that an account speaks for, if it's an archive's.
pub fn State.site_of(self, account: Str) -> Text? {
  claim if result is some(site) {
    @accounts.row(account)?.role is some(:archive(own)) and own == site
  }

  @accounts.get(account)?.role.site()
}

pub fn State.bytes_on(self, label: Str, disk: Disk) -> Size {
  @files.sum_by(it => it.load, (label, disk.load))
}

pub fn State.count_on(self, label: Str, disk: Disk) -> Int {
  @files.count_by(it => it.load, (label, disk.load))
}

pub fn State.used_bytes(self) -> Size { @files.sum_by(it => it.held, true) }

// This is negative if the admin has lowered the capacity below what's in use.
pub fn State.room(self) -> Int { @policy.capacity_bytes - @used_bytes() }

// Whether enough separate sites have confirmed the file for the mountain to do without it.
pub fn State.is_safe(self, file: Exposure) -> Bool {
  claim result == (custody.confirmed_sites(file, @disks).size >= @policy.required_sites)
  claim result == custody.has_sites(file, @disks, @policy.required_sites)

  // No policy lets the only copy go, and two required sites are never one site counted twice.
  claim if result {
    any site: Text { custody.vouches(site, file, @disks) }
  }

  claim if result and @policy.required_sites >= 2 {
    any a: Text {
      any b: Text {
        a != b and custody.vouches(a, file, @disks) and custody.vouches(b, file, @disks)
      }
    }
  }

  sites = custody.confirmed_sites(file, @disks)
  proof custody.counts_the_sites(sites, file, @disks, @policy.required_sites)
  sites.size >= @policy.required_sites
}

// Whether the file was cleared, and is short of sites now that this copy is wiped or taken off. A
// copy counts here even if it was never checked, since it may be the last one. A damaged one may
// have been misread, so it counts if no site has the file at all.
pub fn State.misses_copy(self, file: Exposure, gone: DiskCopy) -> Bool {
  claim result or file.local is not none or any site: Text { custody.vouches(site, file, @disks) }
  claim result
    == (file.local is none
      and not custody.has_sites(
        file,
        @disks,
        if gone.check == :failed { 1 } else { @policy.required_sites },
      ))

  if file.is_held() { return false }
  if gone.check != :failed { return not @is_safe(file) }
  sites = custody.confirmed_sites(file, @disks)
  proof custody.counts_the_sites(sites, file, @disks, 1)
  sites.is_empty()
}

// Whether any file misses the copy that it had in a load which has been wiped.
pub fn State.misses_load(self, label: Str, load: Int) -> Bool {
  claim if not result {
    every name: Text {
      if @files.row(name) is some(file)
          and file.local is none
          and file.disk_copies.get(label) is some(on_disk)
          and on_disk.load == load
          and on_disk.check != :failed {
        @is_safe(file)
      }
    }
  }

  // Whatever was said of a copy, it isn't given up while it may be all that's left of an exposure.
  claim if not result {
    every name: Text {
      if @files.row(name) is some(file) and file.disk_copies.get(label)?.load == load {
        file.local is not none or any site: Text { custody.vouches(site, file, @disks) }
      }
    }
  }

  for row in @files.all_with_key(it => it.load, (label, load)) {
    file = row.value()
    on_disk = file.disk_copies.get(label) else panic("the index has only the disk's files")
    if @misses_copy(file, on_disk) { return true }
  }

  false
}

// What would be saved if the disk were wiped. The tables are shared, so this costs little.
pub fn State.if_wiped(self, label: Str, disk: Disk) -> State {
  var wiped = copy self
  wiped.disks.put(label, Disk { ..disk, load: disk.load + 1 })
  wiped
}
