// The stored data, and the rules that every change to it has to pass.
import error
import time
import server/api_keys
import server/attachments
import server/saved_state { Tx }
import server/store
import ./amps { FullScale }
import ./capture { Capture, PreTrigger }
import ./peak { Magnitude }

// Anyone with this role or a higher one is an admin. Engineers have 0.
pub const admin_role = 1

// A name is used as it is in addresses and in the names of downloads.
pub type DriveName = Text
  where 1 <= it.size <= 64 and it.bytes.all(c => c.is_letter() or c.is_digit() or c is '-' | '_'),
    "must be 1 to 64 letters, digits, hyphens or underscores"

pub data Drive { pre_trigger: PreTrigger }

// What a list shows of a trip, and the file as it was uploaded. `tripped_at` is by the drive's
// clock.
pub data Trip {
  drive: DriveName,
  tripped_at: Moment,
  received_at: Moment,
  length: Size,
  full_scale: FullScale,
  peak: Magnitude,
  file: attachments.File,
}

fn Trip.sums_up(self, unwound: Capture) -> Bool {
  @length == unwound.length
    and @full_scale == unwound.full_scale
    and @peak == peak.of_capture(unwound).magnitude
}

// Each trip is indexed under this as well as under its drive, which can't have an empty name.
pub const every_drive = ""

pub data TripIndexes {
  drive_and_hash: store.Index<(Text, Text)>,
  drive_and_time: store.Index<(Text, time.Date, Moment)>,
  drive_and_receipt: store.Index<(Text, time.Date, Moment)>,
}

pub TripIndexes is store.Indexes<Text, Trip> {
  fn add_keys(edit self, _id: Text, trip: Trip) {
    @drive_and_hash.add_unique((trip.drive, trip.file.sha256))
    for drive in [Str(trip.drive), every_drive] {
      @drive_and_time.add((drive, time.date(trip.tripped_at), trip.tripped_at))
      @drive_and_receipt.add((drive, time.date(trip.received_at), trip.received_at))
    }
  }
}

// A trip and its capture have the same id. Captures can be megabytes each, so they stay on disk.
pub type State {
  pub drives: store.Table<DriveName, Drive> = store.Table(),
  pub trips: store.Table<Text, Trip, store.InMemory, TripIndexes> = store.Table(),
  pub captures: store.Table<Text, Capture, store.OnDisk> = store.Table(),
}

pub State is store.Tables

// Fails with 404 if there's no such trip.
pub fn State.trip_with_capture(self, id: Str) -> (Trip, Capture) {
  // Nobody is shown another trip's samples.
  claim if succeeds {
    @trips.row(id) is some(its_trip)
      and @captures.row(id) is some(its_capture)
      and identical(result, (its_trip, its_capture))
  }

  claim if @trips.row(id) is not none { succeeds }

  trip = error.found(@trips.get(id))
  (trip, @captures.get(id) else panic("a trip and its capture are stored together"))
}

pub const database = saved_state.Database<State>.new()

pub State is saved_state.Stored {
  keeps_members = true
  keeps_files = true

  // These are proved for every route, including any that's added later, and guard each change too.
  fn rules(before: State, after: State, edit tx: Tx) {
    // A new table won't compile until it's listed here.
    State { drives, trips, captures } = after

    by_admin = drives.all_changes(before.drives, (_, _, _) => tx.role >= admin_role)
    kept_by_admin = tx.keeps_rule("only an admin changes a drive", by_admin)
    proved require kept_by_admin

    is_fixed = trips.all_old_rows(before.trips, _ => false)
      and captures.all_old_rows(before.captures, _ => false)
    kept_is_fixed = tx.keeps_rule("a stored trip never changes", is_fixed)
    proved require kept_is_fixed

    is_paired = trips.all_changes(before.trips, (id, _, _) => captures.has(id))
      and captures.all_changes(before.captures, (id, _, _) => trips.has(id))
    kept_is_paired = tx.keeps_rule("a trip and its capture are stored together", is_paired)
    proved require kept_is_paired

    is_summed_up = trips.all_changes(before.trips, (id, _, new_trip) => {
      trip = new_trip else return true
      captures.get(id) is some(unwound) and trip.sums_up(unwound)
    })

    kept_is_summed_up =
      tx.keeps_rule("a trip has its capture's length, full scale and peak", is_summed_up)
    proved require kept_is_summed_up

    is_stamped = trips.all_new_values(before.trips, trip => trip.received_at, at => at == tx.now)
    kept_is_stamped = tx.keeps_rule("a trip is received at the server's time", is_stamped)
    proved require kept_is_stamped

    is_at_setting = trips.all_changes(before.trips, (id, _, new_trip) => {
      trip = new_trip else return true
      drives.get(trip.drive) is some(drive) and captures.get(id)?.pre_trigger == drive.pre_trigger
    })

    kept_is_at_setting =
      tx.keeps_rule("a new trip's trigger is at its drive's pre-trigger count", is_at_setting)
    proved require kept_is_at_setting

    drives_stay = drives.all_changes(before.drives, (name, _, _) => drives.has(name))
    kept_drives_stay = tx.keeps_rule("a drive is never removed", drives_stay)
    proved require kept_drives_stay

    by_own_key = trips.all_new_values(before.trips, trip => trip.drive, name => has_key(tx, name))
    kept_by_own_key = tx.keeps_rule("a trip is added with its own drive's key", by_own_key)
    proved require kept_by_own_key
  }
}

// Whether the change's caller signed in with this drive's key. The upload and its rule both call
// this, so only state.tests would notice a mistake in it.
pub fn has_key(tx: Tx, drive: Str) -> Bool {
  key_id = tx.caller_id.strip_prefix("key:") else return false
  api_keys.list(tx.members, :team(drive)).any(key => key.id == key_id)
}
