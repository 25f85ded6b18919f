import ./examples { capture_of }

// Its samples are at -0.0625, 0, 0.0625 and 0.125 ms.
fn four_samples() -> Capture { capture_of([[0, 0, 0, 0]]) }

expect between(four_samples(), none, none) == whole(four_samples())
expect between(four_samples(), -1_000_000_000, 1_000_000_000) == whole(four_samples())
expect between(four_samples(), -0.0625, 0.0625) == Window { first: 0, last: 2 }
expect between(four_samples(), -0.062499, 0.062499) == Window { first: 1, last: 1 }
expect between(four_samples(), none, -0.000001) == Window { first: 0, last: 0 }
expect between(four_samples(), 0.125, none) == Window { first: 3, last: 3 }
expect between(four_samples(), 0.125001, none) is none
expect between(four_samples(), none, -0.062501) is none
expect between(four_samples(), 0.0625, 0) is none
