// Builds the captures that other tests use.
import ./capture { Capture, CaptureFile, Phase }

// The phases are called L0, L1 and so on.
pub fn file_of(buffers: [List<i16>], write_index: Int, trigger_index: Int) -> CaptureFile {
  CaptureFile {
    tripped_at: Moment.epoch(),
    sample_period_ns: 62_500,
    full_scale_amps: 50,
    write_index,
    trigger_index,
    phases: List.filled_by(buffers.size, at => Phase { name: "L{at}", samples: buffers[at] }),
  }
}

// A capture with these samples in time order, whose trigger is the second of them.
pub fn capture_of(phases: [List<i16>]) -> Capture { capture.unwind(file_of(phases, 0, 1), 1) }
