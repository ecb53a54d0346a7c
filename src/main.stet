// The driver: runs each line of standard input as an operation on one farm.

import io
import streams
import system
import ./commands
import ./farms { Farm }

fn main() -> u8 {
  // The driver never waits for input while an answer is unwritten or lost.
  claim before io.Reader.next(_) {
    after Stdout.write(_) returned _ { Stdout.flush returned :done }
  }

  claim never uses Stdin except [io.stdin, io.Reader.next]

  if not Env.args().is_empty() { return io.report(2, "usage") }

  var was_any_refused = false
  io.with_stdout(print => { was_any_refused = run_input(print) }) catch e {
    return io.report(3, "stopped early: {e}")
  }

  if was_any_refused { 1 } else { 0 }
}

// Answers each line as it arrives, and returns whether any was refused.
fn run_input(print: fn([u8]) fails io.Error) -> Bool {
  var farm = Farm(), was_any_refused = false

  // A file is read only to the size that it has now, since the answers may be appended to it.
  var input = io.stdin(), lines = streams.LineReader(system.no_limit)
  while lines.next(() => flush_and_read(edit input)) {
    answer = commands.run(edit farm, without_ending(lines.line_with_ending())) catch refusal {
      print("error {refusal.word}\n")
      io.print_error("line {lines.number}: {refusal.word}")
      was_any_refused = true
      continue
    }

    print(answer)
  }

  was_any_refused
}

// A read flushes by itself, but would go on to wait even if that failed.
fn flush_and_read(edit input: io.Reader) -> List<u8>? {
  if Stdout.flush() is :failed(reason) { fail io.Error { path: "standard output", reason } }
  input.next()
}

// A CR is part of the ending only if an LF follows it.
fn without_ending(line: [u8]) -> [u8] {
  line.strip_suffix("\r\n") else line.strip_suffix("\n") else line
}
