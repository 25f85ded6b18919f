import gzip
import tasks
import server/scenarios { anonymous, power_loss, set_disk_fault, start, wait }
import ./examples { example_at, example_file, example_rows, made_distinct }
import ./reading { table_rows }
import ./scenes { with_server }
import ./users { add_drive, issue_key, listed, log_in, stored_trips }

with scenarios

test "a file that's sent again is the same trip, unless another drive sends it" {
  with_server(() => {
    admin = log_in("admin")
    (pump, fan) = (add_drive(admin, "pump"), add_drive(admin, "fan"))
    first = pump.post("/api/trips", example_file)
    expect first.status() == 201

    _ = admin.post("/drives/pump/pre-trigger", "pre_trigger=1", :form)
    again = pump.post("/api/trips", example_file)
    expect again.status() == 200 and again.text_at("id") == first.text_at("id")
    expect stored_trips(admin).size == 1

    expect fan.post("/api/trips", example_file).status() == 201
    expect stored_trips(admin).size == 2
  })
}

test "a retry with any other bytes is a second trip, and a gzipped file is refused" {
  with_server(() => {
    admin = log_in("admin")
    pump = add_drive(admin, "pump")
    expect users.upload(pump, example_file) != users.upload(pump, "{example_file}\n")

    gzipped = gzip.compress(example_file)
    for drive in [pump, pump.with_header("content-encoding", "gzip")] {
      expect drive.call_with_bytes("POST", "/api/trips", gzipped).status() == 400
    }

    expect admin.get("/trips").contains("<p>2 trips</p>")
  })
}

// Each has a part of the example, what replaces it, and a word that the refusal has to have.
const spoilers: List<(Text, Text, Text)> = [
  (`"write_index":3`, `"write_index":5`, "index_outside_buffer"),
  (`"trigger_index":0`, `"trigger_index":-1`, "index_outside_buffer"),
  (`"trigger_index":0`, `"trigger_index":1`, "position 3, but the drive's pre-trigger count is 2"),
  (`"trigger_index":0,`, "", "trigger_index"),
  ("32767", "32768", "samples"),
  ("-32768", "-32769", "samples"),
  ("16384", "0.5", "samples"),
  ("16384", "16384,7", "uneven_phases"),
  (`"V"`, `"U"`, "repeated_name"),
  (`"V"`, `"=V"`, "name"),
  (":50,", ":0,", "full_scale_amps"),
  (":50,", ":-50,", "full_scale_amps"),
  (":50,", ":50.0000000001,", "full_scale_amps"),
  ("62500", "0", "sample_period_ns"),
  ("02-03", "02-30", "tripped_at"),
  ("]}]}", "]}", "error"),
]

test "a rejected upload stores nothing" {
  with_server(() => {
    admin = log_in("admin")
    pump = add_drive(admin, "pump")
    for (part, replacement, word) in spoilers {
      reply = pump.post("/api/trips", example_file.replace(part, replacement))
      expect reply.status() == 400 and reply.contains(word)
      expect stored_trips(admin).is_empty()
    }
  })
}

// The example, with a field that the server doesn't know, which makes it this many levels deep.
fn example_nested(levels: Int) -> Text {
  note = "{"[".repeat(levels - 1)}{"]".repeat(levels - 1)}"
  example_file.replace(`"phases"`, "\"note\":{note},\"phases\"")
}

test "a file may nest 10,000 levels deep, and no more" {
  with_server(() => {
    admin = log_in("admin")
    pump = add_drive(admin, "pump")
    refused = pump.post("/api/trips", example_nested(10_001))
    expect refused.status() == 400 and refused.text_at("error") == "too_deep"
    expect stored_trips(admin).is_empty()
    expect pump.post("/api/trips", example_nested(10_000)).status() == 201
  })
}

test "a file over 16 MiB stores nothing" {
  with_server(() => {
    admin = log_in("admin")
    reply = add_drive(admin, "pump").post("/api/trips", example_file.pad_end(16 * 1024 * 1024 + 1))
    expect reply.status() == 413
    expect stored_trips(admin).is_empty()
  })
}

test "an upload that a full disk rejects stores nothing, and can be sent again" {
  with_server(() => {
    admin = log_in("admin")
    pump = add_drive(admin, "pump")
    set_disk_fault(:full)
    expect pump.post("/api/trips", example_file).status() == 507
    set_disk_fault(:ok)
    expect stored_trips(admin).is_empty()
    expect pump.post("/api/trips", example_file).status() == 201
  })
}

test "an unreadable file is refused without being written, so a full disk doesn't hide why" {
  with_server(() => {
    pump = add_drive(log_in("admin"), "pump")
    set_disk_fault(:full, optional: true)
    expect pump.post("/api/trips", example_file.replace("32767", "32768")).status() == 400
  })
}

test "only a drive's current key can upload" {
  with_server(() => {
    admin = log_in("admin")
    replaced = add_drive(admin, "pump")
    current = issue_key(admin, "pump")
    forged = anonymous().with_header("authorization", "Bearer drive_{"a".repeat(43)}")
    for client in [replaced, forged, anonymous(), admin] {
      expect client.post("/api/trips", example_file).status() == 401
    }

    expect current.post("/api/trips", example_file).status() == 201
    _ = admin.post("/drives/pump/key/revoke", "", :form)
    expect current.post("/api/trips", example_at("2027-02-04T00:00:00Z")).status() == 401
    expect stored_trips(admin).size == 1
  })
}

test "a file that's sent twice at once is stored once" {
  with_server(() => {
    admin = log_in("admin")
    pump = add_drive(admin, "pump")
    replies =
      simulate(only: [], () => tasks.map_index(2, _ => pump.post("/api/trips", example_file)))
    expect replies.map(reply => reply.status()).sorted() == [200, 201]
    expect stored_trips(admin).size == 1
  })
}

test "an upload on a slow link gets through, unless its key is revoked meanwhile" {
  with_server(() => {
    admin = log_in("admin")
    slow = add_drive(admin, "pump").with_slow_body(2m).with_timeout(5m)
    expect slow.post("/api/trips", example_file).status() == 201

    (reply, _) = tasks.all(
      () => slow.post("/api/trips", example_at("2027-02-04T00:00:00Z")),
      () => {
        wait(1m)
        expect admin.post("/drives/pump/key/revoke", "", :form).status() == 303
      },
    )

    expect reply.status() == 401
    expect stored_trips(admin).size == 1
  })
}

// A dip in the supply trips many drives at once, and a drive may not stay up to hear the reply.
test "a whole file is stored even if the server is busy and its drive hangs up" {
  with_server(() => {
    admin = log_in("admin")
    hasty = add_drive(admin, "pump").with_timeout(1s)
    set_disk_fault(:slow(1s))
    _ = tasks.map_index(600, n => hasty.post("/api/trips", made_distinct(example_file, n)))
    set_disk_fault(:ok)
    wait(1m)
    expect listed(admin, "").size == 600
  })
}

// This runs many times, with a crash, a power loss, a full disk or a failed sync at each write.
test "whatever fails, an accepted trip is kept whole, and a retry doesn't store it twice" {
  set_time_limit(5m)
  with_server(() => {
    admin = log_in("admin")
    pump = add_drive(admin, "pump")
    files = [example_at("2027-02-04T00:00:00Z"), example_at("2027-02-03T00:00:00Z")]
    replies = simulate(() => tasks.map_index(2, at => pump.post("/api/trips", files[at])))

    saved = listed(admin, "")
    for reply in replies {
      if reply.end is :status(201) { expect saved.has(reply.text_at("id")) }
    }

    // Only an upload whose outcome the drive wasn't told may or may not have been stored.
    rejected = replies.count(reply => reply.end is :status(400..=499 | 507))
    expect saved.size <= 2 - rejected

    ids = files.map(file => pump.post("/api/trips", file).text_at("id"))
    power_loss()
    start([])
    expect listed(admin, "") == ids
    for at, id in ids {
      expect table_rows(admin.get("/trips/{id}").body) == example_rows
      expect admin.get("/trips/{id}/capture.json").body == files[at]
    }
  })
}

fn check_stored_or_refused(contents: [u8]) {
  with_server(() => {
    admin = log_in("admin")
    reply = add_drive(admin, "pump").call_with_bytes("POST", "/api/trips", contents)
    if reply.status() == 201 {
      id = reply.text_at("id")
      expect listed(admin, "") == [id] and admin.get("/trips/{id}").body.ends_with("</main>")
      expect admin.get("/trips/{id}/capture.json").bytes() == contents
    } else {
      expect reply.status() == 400
      expect stored_trips(admin).is_empty()
    }
  })
}

test "any file is stored and shown, or else gets 400 and stores nothing" (file: CaptureFile) {
  check_stored_or_refused(json.encode(file).bytes)
}

test "a real file with any one byte changed is stored and shown, or else gets 400" (
  at: u8,
  byte: u8,
) {
  var contents = copy example_file.bytes
  contents[at % contents.size] = byte
  check_stored_or_refused(contents)
}
