import server/scenarios
import ./examples { example_file }
import ./scenes { add_drive, log_in, upload, with_server }

with scenarios

test "the CSV has the unwound samples, with exact amps" {
  with_server(() => {
    admin = log_in("admin")
    id = upload(add_drive(admin, "pump"), example_file)
    reply = admin.get("/trips/{id}/samples.csv")
    expect reply.header("content-disposition").contains("pump-{id}.csv")
    expect reply.body.lines().join("\n") == """
      position,offset_ms,U_q15,U_amps,V_q15,V_amps
      0,-0.125,0,0,-8192,-12.5
      1,-0.0625,1,0.00152587890625,0,0
      2,0,16384,25,8192,12.5
      3,0.0625,-32768,-50,2,0.0030517578125
      4,0.125,32767,49.99847412109375,-1,-0.00152587890625
      """
    expect admin.get("/trips/unknown/samples.csv").status() == 404
  })
}

test "the raw file comes back byte for byte, with any fields that the server doesn't know" {
  with_server(() => {
    admin = log_in("admin")
    file = example_file.replace(`"phases"`, `  "fault_code": "F0001",  "phases"`)
    id = upload(add_drive(admin, "pump"), file)
    expect admin.get("/trips/{id}/capture.json").body == file
    expect admin.get("/trips/unknown/capture.json").status() == 404
  })
}
