// Why an operation was refused. If several of these apply, the first is the answer. The first two
// can only come from a line of text, and not from a call.
pub table Refusal | word: Str {
  unknown_op      | "unknown-op"
  missing         | "missing"
  malformed       | "malformed"
  range           | "range"
  no_pen          | "no-pen"
  same_pen        | "same-pen"
  too_few         | "too-few"
  limit           | "limit"
}
