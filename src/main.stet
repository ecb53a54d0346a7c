// The driver: runs each line of standard input as an operation on one farm.

import error
import io
import streams
import system
import ./commands
import ./farms { Farm }

fn main() -> u8 {
  // The driver never waits for input while an answer is unwritten or lost.
  claim before io.Reader.next(_) {
    after Stdout.write(_) returned _ { Stdout.flush returned :done }
  }

  claim never uses Stdin except [io.open_stdin, io.stdin, io.Reader.next]
  claim never uses files except [io.stat, io.File.size, io.File.reader, io.Reader.next]

  // Nothing is read until both outputs have been compared with the input.
  claim before io.Reader.next(_) { find_output_that_is_input returned none }

  if not Env.args().is_empty() { return io.report(2, "usage") }
  if find_output_that_is_input() is some(output) {
    return io.report(3, "not run: standard input is the same file as {output}")
  }

  var was_any_refused = false
  io.with_stdout(print => { was_any_refused = run_input(print) }) catch e {
    return io.report(3, "stopped early: {e}")
  }

  if was_any_refused { 1 } else { 0 }
}

// Names an output that goes to the file that's being read, where it would be read back as input.
fn find_output_that_is_input() -> LogLine? {
  input = try regular_file("/dev/stdin")
  if regular_file("/dev/stdout") is some(file) and file.is_same_file(input) {
    return "standard output"
  }

  if regular_file("/dev/stderr") is some(file) and file.is_same_file(input) {
    return "standard error"
  }

  none
}

// Returns none for any other kind of stream, and if the system won't say what it is.
fn regular_file(stream: Path) -> io.Stat? {
  stat = try (io.stat(stream) catch _ { none })
  if stat.kind is :file { stat } else { none }
}

// Answers each line as it arrives, and returns whether any was refused.
fn run_input(print: fn([u8]) fails io.Error) -> Bool {
  var farm = Farm(), was_any_refused = false

  // A file is read only to the size that it has now, which may be partway through a line. One that
  // can't be opened again, for want of a descriptor, is still read like a pipe.
  redirected = io.open_stdin() catch _ { none }
  var input = if redirected is some(file) { file.reader() } else { io.stdin() }
  var lines = streams.LineReader(system.no_limit)
  while lines.next(() => flush_and_read(edit input)) {
    line = lines.line_with_ending()
    if not line.ends_with("\n") and has_grown(redirected, input) {
      fail error.other("line {lines.number} was still being written, so it was not run")
    }

    answer = commands.run(edit farm, without_ending(line)) catch refusal {
      print("error {refusal.word}\n")
      io.print_error("line {lines.number}: {refusal.word}")
      was_any_refused = true
      continue
    }

    print(answer)
  }

  was_any_refused
}

// A read flushes by itself, but would go on to wait even if that failed.
fn flush_and_read(edit input: io.Reader) -> List<u8>? {
  if Stdout.flush() is :failed(reason) { fail io.Error { path: "standard output", reason } }
  input.next()
}

// Whether standard input is a file that's now longer than what `input` will read of it.
fn has_grown(redirected: io.File?, input: io.Reader) -> Bool {
  redirected is some(file) and input.size() is some(at_start) and file.size() > at_start
}

// A CR is part of the ending only if an LF follows it.
fn without_ending(line: [u8]) -> [u8] {
  line.strip_suffix("\r\n") else line.strip_suffix("\n") else line
}
