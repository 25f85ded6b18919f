import json

expect depth("7") == 0 and depth("[[[") == 3
expect depth(`[[],{"a":[]},[]]`) == 3
expect depth(`["]\"]\\",["[["]]`) == 2

test "what's inside a string doesn't count" (names: List<Text>) {
  var nested: Text = "0"
  for name in names { nested = "\{{json.quote(name)}:[{nested},[]]}" }
  expect depth(nested) == (if names.is_empty() { 0 } else { 2 * names.size + 1 })
}
