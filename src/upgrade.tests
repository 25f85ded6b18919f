// Tests of the server on data that its first release wrote.
import json
import streams
import server/attachments
import server/http { SignedIn }
import server/members
import server/saved_state
import server/saved_state_disk
import server/scenarios { start }
import server/verbs { Verbs }
import ./capture { CaptureFile }
import ./examples { example_with_fields }
import ./peak
import ./reading { positions }
import ./scenes { restart_with_admin, serve_stand_in, with_older_server }
import ./state { database, Trip }
import ./users {
  add_drive, follow, id_of, listed, log_in, people_listed, removable_by, remove_person,
  stored_trips, upload,
}

with scenarios

// This saves what that release did, so its options and its admins' role mustn't come from `main`.
fn serve_as_first_release() {
  options = saved_state.Options { members: members.Options { token_transport: :cookie } }
  with saved_state.Store = saved_state_disk.open(database, options) {
    serve_stand_in(admin_role: 1, router => {
      router.with(http.Options { caller_kinds: ["team_key"] }, group => {
        group.write("POST /api/trips", store_ignoring_phase_fields)
      })
    })
  }
}

// It takes pump's upload of the example, whatever else the second phase says of itself.
fn store_ignoring_phase_fields(caller: SignedIn<Text>, body: http.Body) -> http.Response {
  file = json.decode<CaptureFile>(example_with_fields(`"full_scale_amps":null`))
  unwound = capture.unwind(file, 2) catch _ { panic("the example is sound") }
  var sent: Size = 0
  attachments.create(
    caller,
    owner: "pump",
    database.upload_folder(),
    body.bytes.size,
    () => streams.next_from(body.bytes, edit sent),
    database,
    (state, tx, raw) => {
      id = tx.new_id()
      state.captures.insert(id, unwound)
      state.trips.insert(id, Trip {
        drive: "pump",
        tripped_at: file.tripped_at,
        received_at: tx.now,
        length: unwound.length,
        full_scale: unwound.full_scale,
        peak: peak.of_capture(unwound).magnitude,
        file: raw,
      })

      http.json(201, json.object().put("id", id).finish())
    },
  )
}

test "a stored file that would now be refused keeps its trip, its values and its id" {
  file = example_with_fields(
    each(
      `"full_scale_amps":5`,
      `"full_scale_amps":0`,
      `"full_scale_amps":"big"`,
      `"full_scale_amps":47.29999923706055`,
      `"write_index":1,"trigger_index":3`,
      `"write_index":"top"`,
    )
  )

  with_older_server(serve_as_first_release, () => {
    admin = log_in("admin")
    (pump, fan) = (add_drive(admin, "pump"), add_drive(admin, "fan"))
    id = upload(pump, file)

    start(["RELEASE=current"])
    expect admin.get("/trips/{id}").contains("<td>8192</td><td>12.5</td>")
    expect admin.get("/trips/{id}/samples.csv").body.lines()[3] == "2,0,16384,25,8192,12.5"
    expect admin.get("/trips/{id}/capture.json").body == file
    expect admin.get("/trips/{id}/compare").contains("<td>0.00030517578125</td></tr>")
    expect positions(follow(admin, admin.get("/trips").body, "Around the trigger"))
      == [0, 1, 2, 3, 4]

    again = pump.post("/api/trips", file)
    expect again.status() == 200 and again.text_at("id") == id
    expect fan.post("/api/trips", file).status() == 400
    expect pump.post("/api/trips", "{file} ").status() == 400
    expect listed(admin, "by=received") == [id]
    expect stored_trips(admin) == [id]
  })
}

test "the first release's admins can't remove each other, but a new one can remove them" {
  with_older_server(serve_as_first_release, () => {
    restart_with_admin("bea")
    start(["RELEASE=current"])
    (admin, bea) = (log_in("admin"), log_in("bea"))
    ids = [id_of("admin"), id_of("bea")]
    expect remove_person(admin, ids[1]) == 403 and remove_person(bea, ids[0]) == 403
    expect removable_by(admin).is_empty() and removable_by(bea).is_empty()

    restart_with_admin("cy")
    cy = log_in("cy")
    expect removable_by(cy) == ["admin", "bea"]
    for id in ids { expect remove_person(cy, id) == 303 }
    expect people_listed(cy) == ["cy"]
  })
}
