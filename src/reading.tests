// Helpers that read the HTML of a page. They send no request.

// The text after the first `opening`, up to the next `closing`.
pub fn between(text: Str, opening: Str, closing: Str) -> Text {
  rest = text.cut_text(opening).1 else panic("the text is missing")
  rest.cut_text(closing).0
}

// The text between each `opening` and the next `closing`.
pub fn all_between(text: Str, opening: Str, closing: Str) -> List<Text> {
  text.split_text(opening).list()[1..].map(rest => copy rest.cut_text(closing).0)
}

// The body of a page's table, as a line for each row, with commas between its cells.
pub fn table_rows(body: Str) -> List<Text> {
  rows = between(body, "<tbody>", "</tbody>").split_text("<tr").list()[1..].map(row => copy row)
  rows.map(
    row => row.split_text("<td>").list()[1..].map(cell => cell.cut_text("</td>").0).join(",")
  )
}

// The positions of the rows in a trip's table.
pub fn positions(body: Str) -> List<Int> {
  table_rows(body).map(row => row.cut(',').0.to_int() else panic("a row starts with its position"))
}

// The labels of the ticks in a page's first sketch, with spaces between them.
pub fn tick_labels(body: Str) -> Text {
  labels = all_between(between(body, `class="ticks"`, "</g>"), "<text ", "</text>")
  labels.map(label => between(label, ">", "<")).join(" ")
}

// Where the link with this label leads, if the page has one.
pub fn link_to(body: Str, label: Str) -> Text? {
  (before, after) = body.cut_text("\">{label}</a>")
  _ = try after
  before.cut_last('"').1.map(address => address.replace("&amp;", "&"))
}

// Where the first link after this text leads.
pub fn link_after(body: Str, text: Str) -> Text {
  quoted = between(body.cut_text(text).1 else panic("the text is missing"), "<a href=", ">")
  quoted[1..quoted.size - 1].replace("&amp;", "&")
}

// The hidden fields of the page's form that posts to `action`, as a browser would read them.
pub fn hidden_fields(body: Str, action: Str) -> List<(Text, Text)> {
  form = between(body, "<form method=\"post\" action=\"{action}\">", "</form>")
  all_between(form, `<input type="hidden"`, ">").map(input => {
    (between(input, `name="`, `"`), between(input, `value="`, `"`).replace("&amp;", "&"))
  })
}

// What a browser sends for that form. `typed` has its other fields, already encoded.
pub fn filled_in(body: Str, action: Str, typed: Str) -> Text {
  hidden = hidden_fields(body, action).map(((name, value)) => "{name}={value.percent_encode()}&")
  hidden.join("") + typed
}
