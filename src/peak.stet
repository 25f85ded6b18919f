// Finds the largest current in a phase or in all of them, over a window or a whole capture.
import ./capture { Capture }
import ./window { Window }

// The absolute value of a sample. That of -32768 doesn't fit in an i16.
pub type Magnitude = Int where 0 <= it <= 32_768

// `position` counts from the start of the unwound capture, even for a window's peak.
pub data Peak { magnitude: Magnitude, position: Size }

pub fn of_phase(samples: [i16]) -> Peak {
  require not samples.is_empty()
  claim result.position < samples.size and Int(samples[result.position]).abs() == result.magnitude
  claim every at, sample in samples { is_covered(sample, at, result) }

  var peak = Peak { magnitude: Int(samples[0]).abs(), position: 0 }
  for position, sample in samples {
    magnitude = Int(sample).abs()
    if magnitude > peak.magnitude { peak = Peak { magnitude, position } }
  }

  peak
}

pub fn of_phase_in_window(samples: [i16], shown: Window) -> Peak {
  require shown.last < samples.size
  claim shown.first <= result.position <= shown.last
  claim Int(samples[result.position]).abs() == result.magnitude
  claim every at in shown.first..=shown.last { is_covered(samples[at], at, result) }

  found = of_phase(shown.part_of(samples))
  Peak { ..found, position: shown.first + found.position }
}

// If several phases reach the peak, the one that gets there first sets its time.
pub fn of_capture_in_window(capture: Capture, shown: Window) -> Peak {
  require shown.last < capture.length
  claim shown.first <= result.position <= shown.last
  claim any phase in capture.phases {
    Int(phase.samples[result.position]).abs() == result.magnitude
  }

  claim every phase in capture.phases {
    every at in shown.first..=shown.last { is_covered(phase.samples[at], at, result) }
  }

  var peak = of_phase_in_window(capture.phases[0].samples, shown)
  for at in 1..capture.phases.size {
    other = of_phase_in_window(capture.phases[at].samples, shown)
    is_earlier_tie = other.magnitude == peak.magnitude and other.position < peak.position
    if other.magnitude > peak.magnitude or is_earlier_tie { peak = other }
  }

  peak
}

pub fn of_capture(capture: Capture) -> Peak {
  claim result.position < capture.length
  claim any phase in capture.phases {
    Int(phase.samples[result.position]).abs() == result.magnitude
  }

  claim every phase in capture.phases {
    every at, sample in phase.samples { is_covered(sample, at, result) }
  }

  of_capture_in_window(capture, window.whole(capture))
}

// Whether a sample is within plus or minus the peak, and short of it if it comes earlier.
spec fn is_covered(sample: Int, position: Int, peak: Peak) -> Bool {
  if position < peak.position {
    -peak.magnitude < sample < peak.magnitude
  } else {
    -peak.magnitude <= sample <= peak.magnitude
  }
}
