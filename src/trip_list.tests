import json
import time
import server/scenarios { move_clock, wait, write }
import ./examples { example_at, example_file, from_to, made_distinct }
import ./reading { all_between, between, link_after, positions, table_rows, tick_labels }
import ./scenes { restart_with_admin, with_server }
import ./users { add_drive, follow, id_of, listed, log_in, remove_person, upload }

with scenarios

test "trips are listed newest first, by drive and by whole days in UTC" {
  with_server(() => {
    admin = log_in("admin")
    (pump, pump2) = (add_drive(admin, "pump"), add_drive(admin, "pump2"))
    last = upload(pump, example_at("2027-02-04T00:00:00Z"))
    first = upload(pump, example_at("2027-02-03T00:59:59.999+01:00"))
    evening = upload(pump, example_at("2027-02-03T23:59:59.999Z"))
    midnight = upload(pump2, example_at("2027-02-03T00:00:00Z"))

    expect listed(admin, "drive=&from=&to=") == [last, evening, midnight, first]
    expect listed(admin, "drive=pump") == [last, evening, first]
    expect listed(admin, "from=2027-02-03&to=2027-02-03") == [evening, midnight]
    expect listed(admin, "drive=pump&from=2027-02-03") == [last, evening]
    expect listed(admin, "drive=pump&to=2027-02-03") == [evening, first]
    expect listed(admin, "drive=pump2&to=2027-02-02").is_empty()
    expect listed(admin, "from=2027-02-04&to=2027-02-03").is_empty()

    expect admin.get("/trips?drive=fan").status() == 404
    expect admin.get("/trips?from=yesterday").status() == 400
  })
}

test "a row has the trip's time, drive and peak, and the form keeps its filter" {
  with_server(() => {
    admin = log_in("admin")
    _ = upload(add_drive(admin, "pump"), example_file)
    body = admin.get("/trips?drive=pump&from=2027-01-01").body
    expect body.contains("2027-02-03T04:05:06.000Z</a></td><td>pump</td>\n<td>5</td><td>50</td>")
    expect body.contains(`<option selected="">pump</option>`)
      and body.contains(`value="2027-01-01"`)
  })
}

// Six phases of the greatest length, which are 0 but for two samples.
fn long_file() -> Text {
  var samples = List.filled(262_144, 0)
  samples[131_000] = 4_096
  samples[262_100] = -32_768
  phases = List.filled_by(6, at => "\{\"name\":\"L{at}\",\"samples\":{json.encode(samples)}}")
  `{"tripped_at":"2027-01-07T08:00:00Z","sample_period_ns":62500,"full_scale_amps":50,`
    + "\"write_index\":0,\"trigger_index\":131072,\"phases\":[{phases.join(",")}]}"
}

test "the list opens a long capture around its trigger, on a small page" {
  set_time_limit(2m)
  with_server(() => {
    admin = log_in("admin")
    id = upload(add_drive(admin, "fan", pre_trigger: 131_072), long_file())

    // The link goes by the trip's own trigger, and not by the drive's setting today.
    expect admin.post("/drives/fan/pre-trigger", "pre_trigger=1", :form).status() == 303
    body = follow(admin, admin.get("/trips").body, "Around the trigger")
    expect positions(body) == from_to(130_972, 131_171) and body.size < 200_000
    expect between(body, "Peak current", "</a>").ends_with(">50 A at 8189.25 ms")
    expect between(body, "Peak in this window", "</a>").ends_with(">6.25 A at -4.5 ms")
    expect tick_labels(body) == "-6 -4 -2 0 2 4 6"

    at_peak = follow(admin, body, "Around the peak")
    expect positions(at_peak) == from_to(261_944, 262_143)
    expect link_after(body, "Peak current")
      == "/trips/{id}?from_ms=8179.5&to_ms=8191.9375#at-262100"
    expect link_after(at_peak, "<dt>Trigger") == "/trips/{id}?from_ms=-6.25&to_ms=6.1875#at-131072"

    // A time outranks `around`.
    expect positions(admin.get("/trips/{id}?around=trigger&to_ms=-8192").body) == [0]
  })
}

test "a drive whose clock is far off still has its trips listed" {
  with_server(() => {
    admin = log_in("admin")
    pump = add_drive(admin, "pump")
    times = ["9999-12-31T23:59:59.999Z", "1970-01-01T00:00:00Z", "0000-01-01T00:00:00Z"]
    ids = times.map(time => upload(pump, example_at(time)))
    expect listed(admin, "") == ids
    expect listed(admin, "from=0000-01-01&to=9999-12-31") == ids
  })
}

test "today's trip from a drive whose clock was reset is found by when it was received" {
  with_server(() => {
    admin = log_in("admin")
    mill = add_drive(admin, "mill")
    a = upload(mill, example_at("2020-05-01T08:00:00Z"))
    b = upload(mill, example_at("1970-01-01T00:00:05Z"))
    expect mill.post("/api/trips", example_at("2020-05-01T08:00:00Z")).status() == 200

    today = "from=2027-03-01&to=2027-03-01"
    for usual in ["", "&by=", "&by=tripped"] {
      expect listed(admin, "drive=mill{usual}") == [a, b]
      expect listed(admin, "drive=mill&{today}{usual}").is_empty()
    }

    expect listed(admin, "drive=mill&by=received") == [b, a]
    expect listed(admin, "drive=mill&{today}&by=received") == [b, a]
    expect listed(admin, "by=received&to=2020-12-31").is_empty()
    for other in ["peak", "Received", "received+", "1"] {
      expect admin.get("/trips?by={other}").status() == 400
    }
  })
}

test "the list gives the time of receipt just before Zoom, and its form keeps the choice of time" {
  with_server(() => {
    admin = log_in("admin")
    id = upload(add_drive(admin, "pump"), example_file)
    received = between(admin.get("/trips/{id}").body, "<dt>Received</dt><dd>", "<")
    for (query, chosen) in [
      ("", "tripped"),
      ("by=tripped", "tripped"),
      ("by=received", "received"),
    ] {
      body = admin.get("/trips?{query}").body
      expect all_between(body, "<th>", "</th>")[4..] == ["Received (UTC)", "Zoom"]
      expect table_rows(body)[0].split(',').get(4) == received

      choice = between(body, `<select name="by">`, "</select>")
      expect all_between(choice, `value="`, `"`) == ["tripped", "received"]
      expect all_between(choice, `selected="" value="`, `"`) == [chosen]
    }
  })
}

// Both clocks are set to so many hours from the scene's start, so either may jump back.
type Hours = Int where -72 <= it <= 72
data Arrival { is_pump: Bool, drive_clock: Hours, server_clock: Hours }
type Arrivals = List<Arrival> where 3 <= it.size <= 8

test "whatever the clocks say, the list has just the trips of those days, newest first" (
  arrivals: Arrivals,
) {
  set_time_limit(2m)
  with_server(() => {
    admin = log_in("admin")
    (pump, fan) = (add_drive(admin, "pump"), add_drive(admin, "fan"))
    start = time.parse("2027-03-01T09:00:00Z") else panic("that is a time")

    // Each has a trip's drive, a value of `by`, the trip's time by that, and its id.
    var known = List<(Text, Text, Text, Text)>(), server_clock = 0
    for n, arrival in arrivals {
      move_clock(1h * (arrival.server_clock - server_clock))
      server_clock = arrival.server_clock
      (name, drive) = if arrival.is_pump { ("pump", pump) } else { ("fan", fan) }
      tripped = "{start + 1h * arrival.drive_clock}"
      id = upload(drive, made_distinct(example_at(tripped), n))
      received = between(admin.get("/trips/{id}").body, "<dt>Received</dt><dd>", "<")
      known.append([(name, "tripped", tripped, id), (name, "received", received, id)])
    }

    days = ["", "2027-02-28", "2027-03-01", "2027-03-02"]
    for drive in ["", "pump"] {
      for clock in ["tripped", "received"] {
        of_drive = known.filter(it => (drive == "" or it.0 == drive) and it.1 == clock)
        for first in days {
          for last in days {
            found =
              of_drive.filter(it => first <= it.2[..10] and (last == "" or it.2[..10] <= last))
            expect listed(admin, "drive={drive}&by={clock}&from={first}&to={last}")
              == found.map(it => (it.2, it.3)).sorted().reversed().map(it => copy it.1)
          }
        }
      }
    }
  })
}

test "a list that takes several reads has each trip once, even if they all have the same time" {
  with_server(() => {
    admin = log_in("admin")
    pump = add_drive(admin, "pump")
    ids = List.filled_by(rows_per_read + 1, n => upload(pump, made_distinct(example_file, n)))
    expect listed(admin, "drive=pump&from=2027-02-03") == ids.reversed()
    expect listed(admin, "by=received&from=2027-03-01") == ids.reversed()
  })
}

test "someone who is removed while their list is loading sees no trip from after that" {
  set_time_limit(2m)
  with_server(() => {
    (admin, admin_id) = (log_in("admin"), id_of("admin"))
    name = "pump".repeat(16)  // so that one read's rows fill the connection
    pump = add_drive(admin, name)
    for n in 0..=rows_per_read { _ = upload(pump, made_distinct(example_file, n)) }
    restart_with_admin("bea")

    // The server's sends wait while this connection isn't read.
    cookie = admin.login_cookies[0].cut(';').0
    _ = write("paused", "GET /trips HTTP/1.1\r\nhost: 127.0.0.1\r\ncookie: {cookie}\r\n\r\n", 0s)
    wait(1s)
    expect remove_person(log_in("bea"), admin_id) == 303
    last_in_list = upload(pump, example_at("2026-01-01T00:00:00Z"))

    received = write("paused", "", 5s).map(reply => copy reply.body).join("")
    expect received.contains("<td>{name}</td>") and not received.contains(last_in_list)
  })
}
