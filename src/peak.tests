import ./examples { capture_of }

expect of_phase([1, -7, 3]) == Peak { magnitude: 7, position: 1 }
expect of_phase([0, 0, 0]) == Peak { magnitude: 0, position: 0 }
expect of_phase([1, -5, 5, -5]) == Peak { magnitude: 5, position: 1 }
expect of_phase([32_767, -32_768]) == Peak { magnitude: 32_768, position: 1 }

test "a capture's peak can be in any phase" {
  expect of_capture(capture_of([[5, 0, 0], [0, 0, -6]])) == Peak { magnitude: 6, position: 2 }
  expect of_capture(capture_of([[0, 0, 6], [5, 0, 0]])) == Peak { magnitude: 6, position: 2 }
}

test "a tie between phases goes to the earlier sample" {
  expect of_capture(capture_of([[0, 0, 9], [0, -9, 0]])) == Peak { magnitude: 9, position: 1 }
  expect of_capture(capture_of([[0, -9, 0], [0, 0, 9]])) == Peak { magnitude: 9, position: 1 }
}

test "a window's peak ignores what's outside, and has its position in the whole capture" {
  unwound = capture_of([[99, 0, 0, 7, 7, 0], [0, 1, -7, 0, 0, -99]])
  expect of_capture_in_window(unwound, Window { first: 1, last: 4 })
    == Peak { magnitude: 7, position: 2 }
  expect of_capture_in_window(unwound, Window { first: 3, last: 4 })
    == Peak { magnitude: 7, position: 3 }
  expect of_capture_in_window(unwound, Window { first: 1, last: 1 })
    == Peak { magnitude: 1, position: 1 }
}
