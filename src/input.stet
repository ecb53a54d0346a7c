// The driver's standard input, and the checks that keep it from running half of a line (P11) or its
// own answers (P12).

part of main

// Standard input, a line at a time. `file` is what `reader` reads, if that's a plain `< FILE`.
type Input { file: io.File?, reader: io.Reader, lines: streams.LineReader }

// A file is read only to the size that it has now, which may be partway through a line. One that
// can't be opened again, for want of a descriptor, is still read like a pipe.
fn Input.open() -> Input {
  file = io.open_stdin() catch _ { none }
  reader = if file is some(opened) { opened.reader() } else { io.stdin() }
  Input { file, reader, lines: streams.LineReader(system.no_limit) }
}

// Moves to the next line, or returns false if there are no more. Fails at one that's half written.
fn Input.next_line(edit self) -> Bool {
  if not @lines.next(() => flush_and_read(edit @reader)) { return false }
  if not @lines.line_with_ending().ends_with("\n") and @has_grown() {
    fail error.other("line {@line_number()} was still being written, so it was not run")
  }

  true
}

// The current line, without its ending. A CR is part of the ending only if an LF follows it.
fn Input.line(self) -> [u8] {
  line = @lines.line_with_ending()
  line.strip_suffix("\r\n") else line.strip_suffix("\n") else line
}

fn Input.line_number(self) -> Int { @lines.number }

// Whether the input is a file that's now longer than what will be read of it.
fn Input.has_grown(self) -> Bool {
  @file is some(file) and @reader.size() is some(at_start) and file.size() > at_start
}

// A read flushes by itself, but would go on to wait even if that failed.
fn flush_and_read(edit reader: io.Reader) -> List<u8>? {
  if Stdout.flush() is :failed(reason) { fail io.Error { path: "standard output", reason } }
  reader.next()
}

// Names an output that goes to the file that's being read, where it would be read back as input.
fn find_output_that_is_input() -> LogLine? {
  input = try regular_file("/dev/stdin")
  if regular_file("/dev/stdout") is some(file) and file.is_same_file(input) {
    return "standard output"
  }

  if regular_file("/dev/stderr") is some(file) and file.is_same_file(input) {
    return "standard error"
  }

  none
}

// Returns none for any other kind of stream, and if the system won't say what it is.
fn regular_file(stream: Path) -> io.Stat? {
  stat = try (io.stat(stream) catch _ { none })
  if stat.kind is :file { stat } else { none }
}
