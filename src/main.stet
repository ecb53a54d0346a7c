// The driver: runs each line of standard input as an operation on one farm.

part input

import error
import io
import streams
import system
import ./commands
import ./farms { Farm }
import ./refusals { Refusal }

table Exit       | code: u8 {
  all_answered   | 0
  some_refused   | 1
  usage          | 2
  stream_problem | 3
}

fn main() -> u8 {
  // The driver never waits for input while an answer is unwritten or lost.
  claim before io.Reader.next(_) {
    after Stdout.write(_) returned _ { Stdout.flush returned :done }
  }

  claim never uses Stdin except [io.open_stdin, io.stdin, io.Reader.next]
  claim never uses files except [io.stat, io.File.size, io.File.reader, io.Reader.next]

  // Nothing is read until both outputs have been compared with the input.
  claim before io.Reader.next(_) { find_output_that_is_input returned none }

  if not Env.args().is_empty() { return io.report(Exit.usage.code, "usage") }
  if find_output_that_is_input() is some(output) {
    return io.report(
      Exit.stream_problem.code,
      "not run: standard input is the same file as {output}",
    )
  }

  var was_any_refused = false
  io.with_stdout(print => { was_any_refused = run_input(print) }) catch e {
    return io.report(Exit.stream_problem.code, "stopped early: {e}")
  }

  if was_any_refused { Exit.some_refused.code } else { Exit.all_answered.code }
}

// Answers each line as it arrives, and returns whether any was refused.
fn run_input(print: fn([u8]) fails io.Error) -> Bool {
  var farm = Farm(), input = Input.open(), was_any_refused = false
  while input.next_line() {
    answer = commands.run(edit farm, input.line()) catch refusal {
      report_refusal(refusal, input.line_number(), print)
      was_any_refused = true
      continue
    }

    print(answer)
  }

  was_any_refused
}

fn report_refusal(refusal: Refusal, line_number: Int, print: fn([u8]) fails io.Error) {
  print("error {refusal.word}\n")
  io.print_error("line {line_number}: {refusal.word}")
}
