import server/scenarios
import ./examples { example_file }
import ./scenes { add_drive, log_in, table_rows, upload, with_server }

test "the phases are drawn together, and their figures are side by side" with scenarios {
  with_server(() => {
    admin = log_in("admin")
    id = upload(add_drive(admin, "pump"), example_file)
    expect admin.get("/trips/{id}").body.contains("/trips/{id}/compare")

    body = admin.get("/trips/{id}/compare").body
    expect body.count("<polyline") == 2
    expect table_rows(body) == [
      "{sketch.swatch(0).text()} U,50,0.0625,-50,49.99847412109375,25",
      "{sketch.swatch(1).text()} V,12.5,-0.125,-12.5,12.5,12.5",
    ]
    expect admin.get("/trips/unknown/compare").status() == 404
  })
}
