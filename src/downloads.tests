import server/scenarios
import ./examples { example_file, zoom_file }
import ./scenes { with_server, with_zoom_example }
import ./users { add_drive, log_in, upload }

with scenarios

test "the CSV has the unwound samples, with exact amps" {
  with_server(() => {
    admin = log_in("admin")
    id = upload(add_drive(admin, "pump"), example_file)
    reply = admin.get("/trips/{id}/samples.csv")
    expect reply.header("content-disposition").contains("pump-{id}.csv")
    expect reply.body.lines().join("\n") == """
      position,offset_ms,U_q15,U_amps,V_q15,V_amps
      0,-0.125,0,0,-8192,-12.5
      1,-0.0625,1,0.00152587890625,0,0
      2,0,16384,25,8192,12.5
      3,0.0625,-32768,-50,2,0.0030517578125
      4,0.125,32767,49.99847412109375,-1,-0.00152587890625
      """
    expect admin.get("/trips/unknown/samples.csv").status() == 404
  })
}

test "a window's CSV has just its rows, and their positions are in its name" {
  with_zoom_example((reader, trip) => {
    reply = reader.get("{trip}/samples.csv?from_ms=-0.2&to_ms=-0.0625")
    id = trip.trim_prefix("/trips/")
    expect reply.header("content-disposition").contains("\"pump-{id}-1-3.csv\"")
    expect reply.body.lines().join("\n") == """
      position,offset_ms,U_q15,U_amps,V_q15,V_amps
      1,-0.1875,8192,12.5,-4096,-6.25
      2,-0.125,-8192,-12.5,8192,12.5
      3,-0.0625,1,0.00152587890625,0,0
      """
  })
}

test "the longest name of a drive leaves room for the positions" {
  with_server(() => {
    (admin, name) = (log_in("admin"), "pump".repeat(16))
    id = upload(add_drive(admin, name), example_file)
    reply = admin.get("/trips/{id}/samples.csv?from_ms=0")
    expect reply.header("content-disposition").contains("\"{name}-{id}-2-4.csv\"")
  })
}

test "a window that has every sample gives the whole CSV, and the raw file is always whole" {
  with_zoom_example((reader, trip) => {
    id = trip.trim_prefix("/trips/")
    for query in ["from_ms=-999&to_ms=999", "from_ms=&to_ms=", "from_ms=-0.25&to_ms=0.3125"] {
      reply = reader.get("{trip}/samples.csv?{query}")
      expect reply.header("content-disposition").contains("\"pump-{id}.csv\"")
      expect reply.body == reader.get("{trip}/samples.csv").body
    }

    expect reader.get("{trip}/capture.json?from_ms=0&to_ms=abc").body == zoom_file
  })
}

test "the raw file comes back byte for byte, with any fields that the server doesn't know" {
  with_server(() => {
    admin = log_in("admin")
    file = example_file.replace(`"phases"`, `  "fault_code": "F0001",  "phases"`)
    id = upload(add_drive(admin, "pump"), file)
    expect admin.get("/trips/{id}/capture.json").body == file
    expect admin.get("/trips/unknown/capture.json").status() == 404
  })
}
