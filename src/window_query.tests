import server/scenarios { anonymous }
import ./examples { capture_of, example_file }
import ./reading { between }
import ./scenes { with_server, with_zoom_example }
import ./users { add_drive, log_in, upload }

test "a time may be written in any way that's exact" {
  written = each("0.0625", "0.062500000000", "+.0625", "00.0625", "6.25e-2")
  query = WindowQuery { from_ms: written, to_ms: written }
  expect query.window_of(capture_of([[0, 0, 0, 0]])) == Window { first: 2, last: 2 }
}

const views: [Str; 3] = ["", "/compare", "/samples.csv"]

test "a window with no sample gets 400, with the capture's first and last times" with scenarios {
  with_zoom_example((reader, trip) => {
    for view in views {
      for query in ["from_ms=0.01&to_ms=0.05", "from_ms=1&to_ms=2", "from_ms=0.1&to_ms=0"] {
        reply = reader.get("{trip}{view}?{query}")
        expect reply.status() == 400
        expect between(reply.body, "</h1>", "</p>").ends_with("from -0.25 ms to 0.3125 ms.")
        expect anonymous().get("{trip}{view}?{query}").status() == 401
      }
    }
  })
}

test "a time that isn't a number, or is too fine or too far, gets 400" with scenarios {
  with_zoom_example((reader, trip) => {
    for view in views {
      expect reader.get("{trip}{view}?from_ms=-1000000000&to_ms=1000000000").status() == 200
      for query in [
        "from_ms=abc", "from_ms=0.0000001", "to_ms=1000000000.000001", "from_ms=-1000000000.000001",
        "to_ms=NaN", "to_ms=inf", "to_ms=1e999", "to_ms=0,1", "to_ms=-", "to_ms=%3Cb%3E",
      ] {
        reply = reader.get("{trip}{view}?{query}")
        expect reply.status() == 400 and reply.contains("{query.cut('=').0} has to be a number")
        expect anonymous().get("{trip}{view}?{query}").status() == 401
      }
    }
  })
}

test "each view reads a window in the same way, once it has found the trip" with scenarios {
  with_server(() => {
    admin = log_in("admin")
    trip = "/trips/{upload(add_drive(admin, "pump"), example_file)}"
    for view in views {
      expect admin.get("{trip}{view}?around=peak").status() == 400
      expect admin.get("{trip}{view}?around=").bytes() == admin.get("{trip}{view}").bytes()

      empty = admin.get("{trip}{view}?from_ms=1")
      expect empty.status() == 400
      expect between(empty.body, "<p>", "</p>")
        == "That window has no sample. The capture runs from -0.125 ms to 0.125 ms."

      for query in ["", "?from_ms=abc"] {
        expect admin.get("/trips/unknown{view}{query}").status() == 404
      }
    }
  })
}
