// Tests of uploads in which a phase gives a full scale or a timing of its own.
import decimal
import server/scenarios
import ./amps { FullScale }
import ./examples { example_with_fields }
import ./model { Recording, phase_names }
import ./page_checks { check_pages_and_csv }
import ./scenes { with_server }
import ./users { add_drive, log_in, stored_trips, upload }

with scenarios

// Each has a refusal's code, its message, and fields of phase V that have to get it.
const differences: List<(Text, Text, List<Text>)> = [
  (
    "uneven_full_scales",
    "phase V: its full scale differs from the capture's",
    [`"full_scale_amps":5`, `"full_scale_amps":50.000000001`],
  ),
  (
    "uneven_timing",
    "phase V: its indexes or sample period differ from the capture's",
    [
      `"write_index":1,"trigger_index":3`,
      `"write_index":0`,
      `"trigger_index":3`,
      `"sample_period_ns":125000`,
    ],
  ),
]

test "a phase whose full scale or timing differs from the capture's is refused by name" {
  (code, message, ways) = each(differences)
  with_server(() => {
    admin = log_in("admin")
    pump = add_drive(admin, "pump")
    for fields in ways {
      reply = pump.post("/api/trips", example_with_fields(fields))
      expect reply.status() == 400 and reply.text_at("error") == code
      expect reply.text_at("message") == message
      expect stored_trips(admin).is_empty()
    }
  })
}

// Each of a phase's own fields has to refuse all of these.
const bad_values: List<Text> = [
  `"big"`,
  `"top"`,
  `"3"`,
  "-1",
  "-50",
  "0.5",
  "50.0000000001",
  "[3]",
  "[50]",
  "true",
  "99999999999999999999",
]

test "a phase's own full scale and timing have to be valid ones" {
  var invalid: List<Text> = [`"full_scale_amps":0`, `"full_scale_amps":5,"full_scale_amps":50`]
  for field in ["full_scale_amps", "write_index", "trigger_index", "sample_period_ns"] {
    for value in bad_values { invalid.push("\"{field}\":{value}") }
  }

  with_server(() => {
    admin = log_in("admin")
    pump = add_drive(admin, "pump")
    for fields in invalid {
      expect pump.post("/api/trips", example_with_fields(fields)).status() == 400
      expect stored_trips(admin).is_empty()
    }
  })
}

test "a phase may repeat the capture's full scale and timing, give null, or have unknown fields" {
  with_server(() => {
    admin = log_in("admin")
    pump = add_drive(admin, "pump")
    for fields in [
      `"full_scale_amps":50.00`,
      `"full_scale_amps":5e1`,
      `"full_scale_amps":null`,
      `"full_scale_amps":50,"gain":5`,
      `"write_index":3,"trigger_index":0,"sample_period_ns":62500`,
      `"write_index":null,"trigger_index":null,"sample_period_ns":null`,
      `"unit":"A"`,
      `"fullScaleAmps":5,"writeIndex":1`,
    ] {
      samples = admin.get("/trips/{upload(pump, example_with_fields(fields))}/samples.csv")
      expect samples.body.lines()[3] == "2,0,16384,25,8192,12.5"
    }
  })
}

test "a misplaced trigger is reported first, then any phase's full scale, and then timing" {
  with_server(() => {
    pump = add_drive(log_in("admin"), "pump")
    file = example_with_fields(`"full_scale_amps":5`).replace(`"U"`, `"U","write_index":1`)
    reply = pump.post("/api/trips", file)
    expect reply.status() == 400 and reply.text_at("error") == "uneven_full_scales"
    expect reply.text_at("message").starts_with("phase V:")

    misplaced = pump.post("/api/trips", file.replace(`"trigger_index":0`, `"trigger_index":1`))
    expect misplaced.status() == 400 and misplaced.text_at("error") == "trigger_misplaced"
  })
}

// The fields that a phase may give for itself. A value is a whole number of the field's last
// decimal place, and is drawn from `least` to `most`.
table OwnField     | code: Str            | places: Int | least: Int | most: Int {
  full_scale_amps  | "uneven_full_scales" | 9           | 1          | 100_000_000_000_000
  write_index      | "uneven_timing"      | 0           | -1_000     | 1_000
  trigger_index    | "uneven_timing"      | 0           | -1_000     | 1_000
  sample_period_ns | "uneven_timing"      | 0           | 1          | 1_000_000_000
}

// What a phase says of one of them. `nearly` is as close to the capture's value as another can be.
type Said = absent | null | same | nearly | off_by(i8) | own(Units)
type Units = Int where 1 <= it <= 100_000_000_000_000
type SaidByPhases = List<[Said; 4]> where 1 <= it.size <= 6

fn Recording.value_of(self, field: OwnField) -> Int {
  match field {
    :full_scale_amps => @full_scale.units
    :write_index => @write_index
    :trigger_index => (@write_index + @pre_trigger) % @length()
    :sample_period_ns => @period_ns
  }
}

// The value that's true of the phase, which is always a valid one.
fn Said.value(self, field: OwnField, recording: Recording) -> Int {
  of_capture = recording.value_of(field)
  distance: Int = match self {
    :absent | :null | :same => 0
    :nearly => 1
    :off_by(steps) => steps
    :own(units) => return (units - 1) % field.most + 1
  }

  if field.least <= of_capture + distance <= field.most {
    of_capture + distance
  } else {
    of_capture - distance
  }
}

// How the phase's file says that, with a comma before it.
fn Said.json(self, field: OwnField, recording: Recording) -> Text {
  if self is :absent { return "" }
  number = decimal.text(@value(field, recording), field.places)
  written: Text = if self is :null {
    "null"
  } else if field.places == 0 {
    number
  } else {
    number.without_trailing_zeros()
  }

  ",\"{field.name}\":{written}"
}

fn file_saying(recording: Recording, phases: [[Said; 4]]) -> Text {
  var file = recording.file()
  for at, said in phases {
    name = "\"name\":\"{phase_names[at]}\""
    fields = OwnField.all.map(field => said[Int(field)].json(field, recording))
    file = file.replace(name, name + fields.join(""))
  }

  file
}

// The file is sent again as each difference is mended, in the order that they have to be reported.
test "the first phase that differs is named, until each has the capture's full scale and timing" (
  full_scale: FullScale,
  drawn: SaidByPhases,
) {
  set_time_limit(2m)
  signals: List<List<i16>> = drawn.map(_ => [8192, -32_768, 1, 32_767])
  recording = Recording { signals, pre_trigger: 2, write_index: 1, full_scale, period_ns: 200 }
  with_server(() => {
    admin = log_in("admin")
    pump = add_drive(admin, "pump")
    var phases: List<[Said; 4]> = copy drawn
    for code in ["uneven_full_scales", "uneven_timing"] {
      for at, said in drawn {
        for field in OwnField.all.filter(field => field.code == code) {
          if said[Int(field)].value(field, recording) == recording.value_of(field) { continue }
          reply = pump.post("/api/trips", file_saying(recording, phases))
          expect reply.status() == 400 and reply.text_at("error") == code
          expect reply.text_at("message").starts_with("phase {phase_names[at]}:")
          expect stored_trips(admin).is_empty()
          phases[at][Int(field)] = :same
        }
      }
    }

    check_pages_and_csv(recording, admin, upload(pump, file_saying(recording, phases)))
  })
}
