// Tests that a trip's pages and downloads agree with the model, for chosen and generated captures.
import server/scenarios
import ./amps { FullScale }
import ./capture { Nanoseconds }
import ./model { Recording }
import ./page_checks { check_on_new_server, check_pages_and_csv, check_raw_file }
import ./scenes { with_server }
import ./users { add_drive, log_in, upload }

with scenarios

test "the pages agree with the model, wherever the peak is" {
  signals: List<List<i16>> = each(
    // It's in the last phase, and short of the full scale.
    [[1, -2, 3, 0, 2], [-40, 50, 10, 20, 30], [600, 100, -200, -700, 300]],
    // A later phase reaches it first, with the other sign.
    [[0, 5, 0, 9, 9], [1, -9, 2, 3, -9]],
    // -32768 beats 32767.
    [[32_767, 0, 0, 0, 0], [0, 0, 0, 0, -32_768]],
    [[0, 0, 0, 0, 0]],
  )

  check_on_new_server(Recording {
    signals,
    pre_trigger: 3,
    write_index: 4,
    full_scale: 47.3,
    period_ns: 125,
  })
}

test "each trip shows its own samples, though another has the same drive and time" {
  signals: List<List<i16>> = [[1, 2, 3, 4], [-50, 60, 70, 80, 90], [700, -800, 0, 0]]
  recordings = signals.map(signal => {
    Recording { signals: [signal], pre_trigger: 2, write_index: 1, full_scale: 50, period_ns: 125 }
  })

  with_server(() => {
    admin = log_in("admin")
    pump = add_drive(admin, "pump")
    ids = recordings.map(recording => upload(pump, recording.file()))
    for at, recording in recordings {
      check_pages_and_csv(recording, admin, ids[at])
      check_raw_file(recording, admin, ids[at])
    }
  })
}

type PhaseCount = Int where 1 <= it <= 6

// One sample of each phase, for each moment.
type Moments = List<[i16; 6]> where 3 <= it.size <= 12

test "the pages agree with the model, for any short capture" (
  moments: Moments,
  phase_count: PhaseCount,
  trigger: u8,
  start: u8,
  full_scale: FullScale,
  period_ns: Nanoseconds,
) {
  recording = Recording {
    signals: List.filled_by(phase_count, phase => moments.map(samples => samples[phase])),
    pre_trigger: 1 + trigger % (moments.size - 2),
    write_index: start % moments.size,
    full_scale,
    period_ns,
  }

  check_on_new_server(recording)
}

// A window's end is at the time of a position, which may be outside, or a nanosecond to either
// side.
data End { position: u16, nudge: Nudge }
type Nudge = Int where -1 <= it <= 1

fn Recording.ns_of(self, end: End) -> Int { @ns(end.position % (@length() + 4) - 2) + end.nudge }

// The moments repeat, so that peaks tie. Some of these captures have over 200 samples.
test "the pages agree with the model, for any window" (
  moments: Moments,
  is_long: Bool,
  phase_count: PhaseCount,
  trigger: u16,
  spike: u16,
  period_ns: Nanoseconds,
  ends: (End?, End?),
) {
  set_time_limit(2m)
  length = if is_long { 195 + moments.size * 9 } else { moments.size }
  var signals = List.filled_by(phase_count, phase => {
    List.filled_by(length, at => moments[at % moments.size][phase] / 2)
  })

  signals[0][spike % length] = 16_384

  pre_trigger = 1 + trigger % (length - 2)
  whole = Recording { signals, pre_trigger, write_index: 1, full_scale: 47.3, period_ns }
  check_on_new_server(Recording {
    ..whole,
    from_ns: ends.0.map(end => whole.ns_of(end)),
    to_ns: ends.1.map(end => whole.ns_of(end)),
  })
}

test "the pages agree with the model, for every window of a short capture" {
  signals: List<List<i16>> = [[0, 5, 0, 9, 9, -3, 0], [1, -9, 2, 3, -9, 3, 0]]
  whole = Recording { signals, pre_trigger: 2, write_index: 4, full_scale: 50, period_ns: 125 }
  with_server(() => {
    admin = log_in("admin")
    id = upload(add_drive(admin, "pump"), whole.file())
    for first in -1..=7 {
      for last in -1..=7 {
        windowed = Recording { ..whole, from_ns: whole.ns(first), to_ns: whole.ns(last) }
        check_pages_and_csv(windowed, admin, id)
      }
    }
  })
}
