// A stray line in a header is neither a field nor indented. The mail library joins it to the field
// before it, which is right if a value was wrapped without an indent, and wrong otherwise.
import extra/mime

// Returns the header with each field cut off at its first stray line, or none if it has no such
// line.
pub fn cut_off(headers: mime.Headers) -> mime.Headers? {
  fields = headers.fields()
  if fields.all(field => own_lines(field).size == field.raw.size) { return none }
  mime.Headers.parse(concat([fields.flat_map(field => copy own_lines(field)), "\n"]))
}

fn own_lines(field: mime.Field) -> [u8] {
  var end = 0
  for line in field.raw.split('\n') {
    is_stray = end > 0 and line.first() is some(first) and first is not ' ' | '\t'

    // Content-Type is kept whole, since its charset says how to read the other fields.
    if is_stray and not field.name.equals_no_case_ascii("content-type") { return field.raw[..end] }
    end += line.size + 1
  }

  field.raw
}
