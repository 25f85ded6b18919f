import ./examples { file_of }

test "each phase starts at the write index, and wraps around" {
  capture = unwind(file_of([[3, 4, 5, 1, 2], [30, 40, 50, 10, 20]], 3, 0), 2)
  expect capture.phases[0].samples == [1, 2, 3, 4, 5]
  expect capture.phases[1].samples == [10, 20, 30, 40, 50]
}

// This plays the drive: it writes a signal round and round a buffer, and stops after the trigger.
test "unwinding gives the last samples that the drive took" (before: u8, after: u8, earlier: u8) {
  pre_trigger = Int(before) + 1
  length = pre_trigger + after + 2
  signal = List.filled_by(length + earlier, time => i16(time))
  var buffer = List.filled(length, i16(0))
  for time, sample in signal { buffer[time % length] = sample }

  file = file_of([buffer], signal.size % length, (earlier + pre_trigger) % length)
  expect unwind(file, pre_trigger).phases[0].samples == signal[earlier..]
}

test "an index outside the buffer is refused" {
  index = each(-1, 4, 5, Int.min_value(), Int.max_value())
  expect unwind(file_of([[1, 2, 3, 4]], index, 1), 1) fails :index_outside_buffer
  expect unwind(file_of([[1, 2, 3, 4]], 0, index), 1) fails :index_outside_buffer
}

expect unwind(file_of([[]], 0, 0), 1) fails :index_outside_buffer
expect unwind(file_of([[1, 2, 3, 4]], 3, 1), 1) fails :trigger_misplaced(2, 1)
expect unwind(file_of([[1, 2, 3, 4]], 1, 0), 3) fails :nothing_after_trigger
expect unwind(file_of([[1, 2, 3], [1, 2, 3, 4]], 0, 1), 1) fails :uneven_phases
expect unwind(file_of([], 0, 1), 1) fails :phase_count
expect unwind(file_of(List.filled<List<i16>>(7, [1, 2, 3]), 0, 1), 1) fails :phase_count
expect unwind(file_of([List.filled(262_145, i16(0))], 0, 1), 1) fails :too_long

test "two phases can't share a name" {
  var file = file_of([[1, 2, 3], [1, 2, 3]], 0, 1)
  file.phases[1].name = file.phases[0].name
  expect unwind(file, 1) fails :repeated_name
}

test "times are exact milliseconds from the trigger" {
  capture = unwind(file_of([[1, 2, 3, 4]], 0, 2), 2)
  expect List.filled_by(4, at => capture.offset_text(at)) == ["-0.125", "-0.0625", "0", "0.0625"]
}
