// Builds the captures that other tests use, and works out amps in a way of its own.
import ./amps { FullScale }
import ./capture { Capture, CaptureFile, SentPhase }

// The phases are called L0, L1 and so on.
pub fn file_of(buffers: [List<i16>], write_index: Int, trigger_index: Int) -> CaptureFile {
  CaptureFile {
    tripped_at: Moment.epoch(),
    sample_period_ns: 62_500,
    full_scale_amps: 50,
    write_index,
    trigger_index,
    phases: List.filled_by(buffers.size, at => SentPhase { name: "L{at}", samples: buffers[at] }),
  }
}

// A capture with these samples in time order, whose trigger is the second of them.
pub fn capture_of(phases: [List<i16>]) -> Capture {
  capture.unwind(file_of(phases, 0, 1), 1) catch _ { panic("the phases have to make a capture") }
}

// A file for a drive whose pre-trigger count is 2. Its trigger is at index 0, and it unwinds to:
//
//     U:     0    1  16384  -32768  32767
//     V: -8192    0   8192       2     -1
pub const example_file = `{"tripped_at":"2027-02-03T04:05:06Z","sample_period_ns":62500,`
  + `"full_scale_amps":50,"write_index":3,"trigger_index":0,"phases":[`
  + `{"name":"U","samples":[16384,-32768,32767,0,1]},{"name":"V","samples":[8192,2,-1,-8192,0]}]}`

// The rows of its table.
pub const example_rows: List<Text> = [
  "0,-0.125,0,0,-8192,-12.5",
  "1,-0.0625,1,0.00152587890625,0,0",
  "2,0,16384,25,8192,12.5",
  "3,0.0625,-32768,-50,2,0.0030517578125",
  "4,0.125,32767,49.99847412109375,-1,-0.00152587890625",
]

// The same capture, from a trip at another time.
pub fn example_at(time: Str) -> Text { example_file.replace("2027-02-03T04:05:06Z", time) }

// The example with `number` in place of its sample of 16384. A drive that sends the same bytes
// again adds no trip, so this is how a test gets many trips from one example.
pub fn made_distinct(example: Str, number: Int) -> Text { example.replace("16384", "{number}") }

// A file whose phase V has these fields too.
pub fn example_with_fields(fields: Str) -> Text {
  example_at("2027-01-07T08:00:00Z").replace(`"V"`, "\"V\",{fields}")
}

// A file for a drive whose pre-trigger count is 4. It runs from -0.25 to 0.3125 ms, and unwinds to:
//
//     U: 0   8192  -8192  1   16384  32767  -32768   4096     0  -1
//     V: 2  -4096   8192  0  -16384  -8192   16384  -4096  1024   0
pub const zoom_file = `{"tripped_at":"2027-01-07T08:00:00Z","sample_period_ns":62500,`
  + `"full_scale_amps":50,"write_index":3,"trigger_index":7,"phases":[`
  + `{"name":"U","samples":[4096,0,-1,0,8192,-8192,1,16384,32767,-32768]},`
  + `{"name":"V","samples":[-4096,1024,0,2,-4096,8192,0,-16384,-8192,16384]}]}`

// Dividing by 2^15 is multiplying by 5^15 and moving the point 15 places. The full scale has 9
// more.
pub fn by_multiplying(level: Int, full_scale: FullScale) -> Text {
  product = i128(level.abs()) * full_scale.units * 30_517_578_125
  padded = "{product}".pad_start(25, '0')
  sign = if level < 0 { "-" } else { "" }
  "{sign}{padded[..padded.size - 24]}.{padded[padded.size - 24..]}".without_trailing_zeros()
}

pub fn from_to(first: Int, last: Int) -> List<Int> {
  List.filled_by(last - first + 1, at => first + at)
}
