// A capture as a drive sends it, and as it's kept once it's been unwound into time order.
import json { Json }
import server/store
import ./amps { FullScale }
import ./decimals

pub const max_samples = 262_144
pub const max_phases = 6

// How many samples of a capture come before its trigger. At least one has to come after it, too.
pub type PreTrigger = Int where 1 <= it <= max_samples - 2

pub type Nanoseconds = Int where 1 <= it <= 1_000_000_000

// A name becomes part of a column's heading in the CSV download.
pub type PhaseName = Text
  where 1 <= it.size <= 16 and it.bytes.all(c => c.is_letter() or c.is_digit()),
    "must be 1 to 16 letters or digits"

pub data Phase { name: PhaseName, samples: List<i16> }

// A phase as a drive sends it. Whatever it doesn't give is as in the capture.
pub data SentPhase {
  name: PhaseName,
  sample_period_ns: Nanoseconds? = none,
  full_scale_amps: FullScale? = none,
  write_index: Int? = none,
  trigger_index: Int? = none,
  samples: List<i16>,
}

// The file that a drive uploads. Each phase's samples are in the order of the circular buffer, and
// `write_index` is where the drive would have written next, so it holds the oldest sample.
pub data CaptureFile {
  tripped_at: Moment,
  sample_period_ns: Nanoseconds,
  full_scale_amps: FullScale,
  write_index: Int,
  trigger_index: Int,
  phases: List<SentPhase>,
}

pub CaptureFile is Json

// Each phase's samples are in time order, and the trigger is at position `pre_trigger`.
pub type Capture {
  pub readonly sample_period_ns: Nanoseconds,
  pub readonly full_scale: FullScale,
  pub readonly pre_trigger: PreTrigger,
  pub readonly length: Size,
  pub readonly phases: List<Phase>,
}
  claim 1 <= @phases.size <= max_phases
  claim every phase in @phases { phase.samples.size == @length }
  claim @pre_trigger < @length - 1 and @length <= max_samples

pub Capture is store.Row

pub type Milliseconds = Decimal(6)

// The time of a position, measured from the trigger. It's negative before the trigger.
pub fn Capture.offset(self, position: Size) -> Milliseconds {
  require position < @length
  claim result.units == (position - @pre_trigger) * @sample_period_ns
  claim (result < 0) == (position < @pre_trigger) and (result == 0) == (position == @pre_trigger)

  Milliseconds.units((position - @pre_trigger) * @sample_period_ns)
}

// That time in milliseconds, with all of its digits.
pub fn Capture.offset_text(self, position: Size) -> Text {
  require position < @length
  claim decimals.spells(result, (position - @pre_trigger) * @sample_period_ns, 1_000_000)
  claim terminates
  claim never panics

  time_text(@offset(position).units)
}

// Prints any time in that way, such as a tick's, which may fall between samples.
pub fn time_text(nanoseconds: Int) -> Text {
  require nanoseconds > Int.min_value()
  claim decimals.spells(result, nanoseconds, 1_000_000)
  claim terminates
  claim never panics

  decimals.quotient(nanoseconds, 1_000_000)
}

// What all of a capture's phases have in common. A phase may give it too, but only as the capture
// does.
pub type SharedProperty = full_scale | timing

// Why a file can't be unwound.
pub type Flaw =
  | phase_count
  | repeated_name
  | uneven_phases
  | too_long
  | index_outside_buffer
  | trigger_misplaced(position: Int, pre_trigger: Int)
  | nothing_after_trigger
  | phase_differs(first: PhaseName, property: SharedProperty)

pub fn unwind(file: CaptureFile, pre_trigger: PreTrigger) -> Capture {
  claim succeeds == is_sound(file, pre_trigger)
  claim if succeeds {
    result.phases.size == file.phases.size and every at, phase in result.phases {
      phase.name == file.phases[at].name
        and is_rotation(phase.samples, file.phases[at].samples, file.write_index)
    }
  }

  // The sample that's shown as the trigger is the one that the drive tripped on.
  claim if succeeds {
    result.pre_trigger == pre_trigger and every at, phase in result.phases {
      phase.samples[pre_trigger] == file.phases[at].samples[file.trigger_index]
    }
  }

  claim if succeeds {
    result.full_scale == file.full_scale_amps and result.sample_period_ns == file.sample_period_ns
  }

  // No phase is shown at another full scale than the one that its file gave for it.
  claim if succeeds {
    every phase in file.phases {
      result.full_scale == (phase.full_scale_amps else file.full_scale_amps)
    }
  }

  // Each phase is shown in the order, around the trigger and at the times that its file gave for
  // it.
  claim if succeeds {
    every at, sent in file.phases {
      start = sent.write_index else file.write_index
      is_rotation(result.phases[at].samples, sent.samples, start)
        and (start + result.pre_trigger).floor_mod(result.length)
          == (sent.trigger_index else file.trigger_index)
        and result.sample_period_ns == (sent.sample_period_ns else file.sample_period_ns)
    }
  }

  length = buffer_length(file.phases)
  if not (0 <= file.write_index < length and 0 <= file.trigger_index < length) {
    fail Flaw.index_outside_buffer
  }

  ahead = file.trigger_index - file.write_index
  position = if ahead < 0 { ahead + length } else { ahead }
  if position != pre_trigger { fail Flaw.trigger_misplaced(position, pre_trigger) }
  if position == length - 1 { fail Flaw.nothing_after_trigger }

  check_phases_agree(file, :full_scale)
  check_phases_agree(file, :timing)

  Capture {
    sample_period_ns: file.sample_period_ns,
    full_scale: file.full_scale_amps,
    pre_trigger,
    length,
    phases: file.phases.map(phase => {
      Phase { name: phase.name, samples: rotated(phase.samples, file.write_index) }
    }),
  }
}

fn check_phases_agree(file: CaptureFile, property: SharedProperty) {
  for phase in file.phases {
    if not phase.agrees_on(property, file) { fail Flaw.phase_differs(phase.name, property) }
  }
}

fn SentPhase.agrees_on(self, property: SharedProperty, file: CaptureFile) -> Bool {
  match property {
    :full_scale => (@full_scale_amps else file.full_scale_amps) == file.full_scale_amps
    :timing => (@write_index else file.write_index) == file.write_index
      and (@trigger_index else file.trigger_index) == file.trigger_index
      and (@sample_period_ns else file.sample_period_ns) == file.sample_period_ns
  }
}

// Returns the length that all of the phases' buffers have.
fn buffer_length(phases: [SentPhase]) -> Size {
  if not 1 <= phases.size <= max_phases { fail Flaw.phase_count }
  if phases.any(phase => phases.count(other => other.name == phase.name) > 1) {
    fail Flaw.repeated_name
  }

  length = phases[0].samples.size
  if phases.any(phase => phase.samples.size != length) { fail Flaw.uneven_phases }
  if length > max_samples { fail Flaw.too_long }
  length
}

fn rotated(buffer: [i16], write_index: Int) -> List<i16> {
  require 0 <= write_index < buffer.size
  claim is_rotation(result, buffer, write_index)

  var samples = copy buffer[write_index..]
  samples.extend(buffer[..write_index])
  samples
}

spec fn is_rotation(samples: [i16], buffer: [i16], write_index: Int) -> Bool {
  samples.size == buffer.size and every i in 0..buffer.size {
    samples[i] == buffer[(write_index + i).floor_mod(buffer.size)]
  }
}

// The files that have to be accepted.
pub spec fn is_sound(file: CaptureFile, pre_trigger: Int) -> Bool {
  first = file.phases.first() else return false
  length = first.samples.size
  file.phases.size <= 6
    and pre_trigger + 2 <= length <= 262_144
    and (every phase in file.phases {
      phase.samples.size == length and file.phases.count(other => other.name == phase.name) <= 1
    })
    and (every phase in file.phases {
      phase.full_scale_amps is none or phase.full_scale_amps == file.full_scale_amps
    })
    and (every phase in file.phases {
      (phase.write_index is none or phase.write_index == file.write_index)
        and (phase.trigger_index is none or phase.trigger_index == file.trigger_index)
        and (phase.sample_period_ns is none or phase.sample_period_ns == file.sample_period_ns)
    })
    and 0 <= file.write_index < length
    and file.trigger_index == (file.write_index + pre_trigger).floor_mod(length)
}
