// Chooses where a time axis has its ticks. Times and steps are in nanoseconds.

const max_ticks = 10

// 1, 2, 5, 10, 20 and so on, to more than the length of the longest capture.
const steps: List<Int> = List.filled_by(45, at => [1, 2, 5][at % 3] * 10.pow(at / 3))

// The multiples of the smallest step that has at most 10 from `first` to `last`, both included.
pub fn between(first: Int, last: Int) -> List<Int> {
  require first <= last
  claim result.size <= 10
  claim every tick in result { first <= tick <= last }

  for step in steps {
    lowest = first.ceil_div(step)
    count = last.floor_div(step) - lowest + 1
    if count <= max_ticks { return List.filled_by(count, at => (lowest + at) * step) }
  }

  panic("the largest step is longer than any capture")
}
