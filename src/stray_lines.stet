// A stray line in a header is neither a field nor indented. The mail library joins it to the field
// before it, which is right if a value was wrapped without an indent, and wrong otherwise.
import extra/mime

// Returns the header with each field cut off at its first stray line, or none if it has no such
// line.
pub fn cut_off(headers: mime.Headers) -> mime.Headers? { cut_off_where(headers, _ => true) }

// The same, for just the lines that look like a field with a bad name, such as "X Copy: <a@x.org>".
pub fn cut_off_bad_fields(headers: mime.Headers) -> mime.Headers? {
  cut_off_where(headers, line => line.cut('<').0.has(':'))
}

fn cut_off_where(headers: mime.Headers, is_unwanted: fn([u8]) -> Bool) -> mime.Headers? {
  fields = headers.fields()
  if fields.all(field => kept_size(field, is_unwanted) == field.raw.size) { return none }
  kept = fields.flat_map(field => copy field.raw[..kept_size(field, is_unwanted)])
  mime.Headers.parse(concat([kept, "\n"]))
}

fn kept_size(field: mime.Field, is_unwanted: fn([u8]) -> Bool) -> Size {
  // Content-Type is kept whole, since its charset says how to read the other fields.
  if field.name.equals_no_case_ascii("content-type") { return field.raw.size }

  var size = 0
  for line in field.raw.split('\n') {
    is_stray = size > 0 and line.first() is some(first) and first is not ' ' | '\t'
    if is_stray and is_unwanted(line) { return size }
    size += line.size + 1
  }

  field.raw.size
}
