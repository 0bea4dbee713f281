// The words for JSON that's wrong. `field` is the path to what's wrong inside the subject, or empty
// if that's the subject as a whole.
import error
import json

// With no field, the reason goes on from the subject, as in "line rule 2 must be an object".
pub fn about(subject: LogLine, field: Str, reason: LogLine) -> error.Error {
  if field.is_empty() { return error.other("{subject} {reason}") }
  error.other("{subject} is wrong at {field}: {reason}")
}

// A service's record is decoded whole, so its path has each name as it was sent, with any escapes.
pub fn about_record(record: LogLine, field: Str, reason: LogLine) -> error.Error {
  if field.is_empty() { return about(record, field, "is wrong: {reason}") }
  about(record, json.unquote("\"{field}\"") else field, reason)
}
