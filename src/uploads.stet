// The route that drives upload their captures to.
import codec
import error
import json { Json }
import sha256
import streams
import server/api_keys
import server/attachments
import server/http { Request, Response, SignedIn }
import server/saved_state { Tx }
import server/verbs { Verbs }
import ./capture { CaptureFile, Flaw, max_phases, max_samples, SharedProperty }
import ./nesting
import ./peak
import ./state { database, DriveName, has_key, State, Trip }

// This leaves ten bytes for each sample of the largest capture.
const max_file_bytes = 16 << 20

// A capture needs 4 levels. Finding where a bad file is wrong takes memory for each one.
const max_depth = 10_000

pub fn add_routes(edit router: http.Router<Text>) {
  options = http.Options {
    caller_kinds: ["team_key"],
    max_body: max_file_bytes,
    cpu: 2s,
    slow: :finish,  // A drive may hang up once its file is sent, and never send it again.
  }

  router.with(options, group => group.write("POST /api/trips", upload))
}

data Receipt is Json { id: Text }

// Each case has the trip's id.
type Outcome = added(Text) | repeated(Text)

fn upload(caller: SignedIn<Text>, body: http.Body) -> Response {
  team = api_keys.team_of(database.members(), caller) else fail error.new(401, code: "key_revoked")
  drive_name = DriveName.of(team) else panic("keys are only issued for drives")
  match receive(caller, drive_name, body.bytes) {
    :added(id) => http.json_of(201, Receipt { id })
    :repeated(id) => http.json_of(200, Receipt { id })
  }
}

// A file that the drive has already stored is a repeat, even one that can't be read any more
// because the limits were looser then.
fn receive(caller: SignedIn<Text>, drive_name: DriveName, contents: [u8]) -> Outcome {
  parsed = parse(contents) catch unreadable {
    return find_repeat(database.state(), drive_name, hash_of(contents)) else fail unreadable
  }

  // If the change fails, or doesn't put the raw file in a row, the library deletes that file.
  var sent: Size = 0
  attachments.create(
    caller,
    owner: drive_name,
    database.upload_folder(),
    max_file_bytes,
    () => streams.next_from(contents, edit sent),
    database,
    (state, tx, raw) => add_trip(edit state, edit tx, drive_name, parsed, raw),
  )
}

// Returns none unless this drive has a trip whose raw file has this hash.
fn find_repeat(state: State, drive_name: DriveName, hash: Text) -> Outcome? {
  (id, _) = try state.trips.find(it => it.drive_and_hash, (drive_name, hash))
  :repeated(id)
}

// The hash that the library would give this file as it wrote it. An unreadable file is never
// written, so that refusing one costs no write and needs no room on the disk.
fn hash_of(contents: [u8]) -> Text { codec.hex(sha256.sha256(contents)) }

// As a handler's input, a bad file would be searched for all of its problems. That takes up to six
// times as long, and the reply only names the first.
fn parse(contents: [u8]) -> CaptureFile {
  if nesting.depth(contents) > max_depth {
    fail error.bad_request("a file nests at most {max_depth} levels deep", code: "too_deep")
  }

  json.decode<CaptureFile>(contents) catch problem {
    fail problem.copy_path_to(error.bad_request(problem.reason_as_sentence()))
  }
}

fn add_trip(
  edit state: State,
  edit tx: Tx,
  drive_name: DriveName,
  parsed: CaptureFile,
  raw: attachments.File,
) -> Outcome {
  // A new trip has what the drive sent, unwound at that drive's pre-trigger count.
  claim if succeeds and result is :added(id) {
    (old state.trips).row(id) is none
      and state.trips.row(id) is some(trip)
      and trip.drive == drive_name
      and trip.tripped_at == parsed.tripped_at
      and identical(trip.file, raw)
  }

  claim if succeeds and result is :added(id) {
    state.drives.row(drive_name) is some(drive)
      and state.captures.row(id) is some(stored)
      and identical(stored, capture.unwind(parsed, drive.pre_trigger))
  }

  // A file is taken for a repeat if this drive already has a trip with its hash, and only then.
  claim if succeeds and result is :added(_) {
    every id: Text {
      if (old state.trips).row(id) is some(trip) {
        trip.drive != drive_name or trip.file.sha256 != raw.sha256
      }
    }
  }

  claim if succeeds and result is :repeated(id) {
    state.trips.row(id) is some(trip)
      and trip.drive == drive_name
      and trip.file.sha256 == raw.sha256
  }

  claim if fails or result is :repeated(_) { identical(state, old state) }

  // A sound file from the drive's own key is never refused here.
  claim if has_key(old tx, drive_name) and (old state.drives).row(drive_name) is some(drive) {
    if capture.is_sound(parsed, drive.pre_trigger) { succeeds }
  }

  // The key may have been revoked since its drive was looked up.
  if not has_key(tx, drive_name) { fail error.new(401, code: "key_revoked") }

  // A drive that got no reply sends the same file again. This comes before the file is checked,
  // since the drive's pre-trigger count may have changed meanwhile.
  if find_repeat(state, drive_name, raw.sha256) is some(repeat) { return repeat }

  drive = state.drives.get(drive_name) else panic("a drive is never removed")
  unwound = capture.unwind(parsed, drive.pre_trigger) catch flaw { fail refusal(flaw) }
  id = tx.new_id()
  trip = Trip {
    drive: drive_name,
    tripped_at: parsed.tripped_at,
    received_at: tx.now,
    length: unwound.length,
    full_scale: unwound.full_scale,
    peak: peak.of_capture(unwound).magnitude,
    file: raw,
  }

  state.trips.insert(id, trip)
  state.captures.insert(id, unwound)
  :added(id)
}

fn refusal(flaw: Flaw) -> error.Error {
  match flaw {
    :phase_count => error.bad_request("a capture has 1 to {max_phases} phases", code: "phase_count")
    :repeated_name => error.bad_request("two phases have the same name", code: "repeated_name")
    :uneven_phases => error.bad_request("the phases differ in length", code: "uneven_phases")
    :too_long => error.bad_request("a phase has at most {max_samples} samples", code: "too_long")
    :index_outside_buffer => error.bad_request(
      "write_index and trigger_index have to be inside the buffer",
      code: "index_outside_buffer",
    )
    :trigger_misplaced(position, pre_trigger) => error.bad_request(
      "the trigger unwinds to position {position}, but the drive's pre-trigger count is {pre_trigger}",
      code: "trigger_misplaced",
    )
    :nothing_after_trigger => error.bad_request(
      "the capture has no sample after its trigger",
      code: "nothing_after_trigger",
    )
    :phase_differs(name, property) => {
      (code, difference) = words_for(property)
      error.with_field(
        error.bad_request("its {difference} from the capture's", code: "{code}"),
        "phase {name}",
      )
    }
  }
}

// The refusal's code, and its words for what differs.
table words_for(property: SharedProperty) -> (Literal, Literal) {
  :full_scale => ("uneven_full_scales", "full scale differs")
  :timing     => ("uneven_timing", "indexes or sample period differ")
}
