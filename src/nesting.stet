// Measures a JSON text without parsing it.

// The most arrays and objects that are open at once. If the text isn't JSON, this is at least the
// depth that a parser reaches before it finds that out.
pub fn depth(contents: [u8]) -> Int {
  var open = 0, deepest = 0, is_in_string = false, is_escaped = false
  for byte in contents {
    if is_escaped {
      is_escaped = false
    } else if byte == '"' {
      is_in_string = not is_in_string
    } else if is_in_string {
      is_escaped = byte == '\\'
    } else if byte is '[' | '{' {
      open += 1
      deepest = max(deepest, open)
    } else if byte is ']' | '}' {
      open -= 1
    }
  }

  deepest
}
