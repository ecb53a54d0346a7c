// The driver's arguments and streams, on a simulated machine. The tests in examples/ run whole
// inputs through `expect_run`, with a file for each subject.

import file_details
import system { FakeDisk, FakeStdin, FakeStdout }
import server/scenarios { CommandResult, becomes_true, run_command, start_command }
import ./units { Count, Weight }

fn with_driver(scene: fn()) { scenarios.run(main, autostart: false, scene) }

pub fn expect_run(input: Str, expected: CommandResult) {
  with_driver(() => { expect run_command("", input: input) == expected })
}

test "any argument prints usage, and nothing runs" with scenarios {
  arguments = each("extra", "--help", "--version", "--", "''", "a b")
  input = each("", "stock a 1 1\n")
  with_driver(() => {
    expect run_command(arguments, input: input) == CommandResult { exit_code: 2, stderr: "usage\n" }
  })
}

test "each line is answered before the driver waits for more" with scenarios {
  with_driver(() => {
    driver = start_command("")
    driver.type_text("stock a 2 150\n")
    expect becomes_true(1s, () => driver.stdout() == "ok 2 300\n")

    // Part of the next line neither holds an answer back nor gets one.
    driver.type_text("die b 1\nshow a 100\r")
    expect becomes_true(1s, () => driver.stdout() == "ok 2 300\nerror no-pen\n")
    expect driver.stderr() == "line 2: no-pen\n"

    all_answers = "ok 2 300\nerror no-pen\n100 2 300\ntotal 2 300\n"
    driver.type_text("\n")
    expect becomes_true(1s, () => driver.stdout() == all_answers)

    driver.close_input()
    expect driver.wait_for_exit(1s) == 1
    expect driver.stdout() == all_answers
  })
}

// Makes standard input a file on the fake disk, as `< log` does.
fn redirect_from_log() {
  Stdin.open_file.answer_next(:ok(io.open("log").into_handle()))
}

type Ending = lf | crlf | blanks

// A writer is at any byte of its log as the driver starts, and adds more after the first answer.
test "wherever a growing log is cut, just its whole lines run" (
  batches: List<(Count, Weight, Ending)>,
  start: u16,
  growth: u8,
)
    with Fs, Disk, FileInfo, FileControl = FakeDisk.new(),
      Stdin = FakeStdin.new([]),
      Stdout, Console = FakeStdout.new() {
  first_line = "stock first 1 1\n"
  var log = "{first_line}", answers: List<Text> = ["ok 1 1\n"]
  for at, (count, weight, ending) in batches {
    log.add("stock p{at} {count} {weight}")
    log.add(match ending {
      :lf => "\n"
      :crlf => "\r\n"
      :blanks => " \t\n"
    })

    answers.push("ok {count} {count * weight}\n")
  }

  cut = first_line.size + Int(start) % (log.size - first_line.size + 1)
  later = log[cut..].first_bytes(1 + Int(growth))
  io.save("log", log[..cut])
  redirect_from_log()

  var printed = List<Text>(), has_stopped = false
  _ = run_input(answer => {
    if printed.is_empty() { io.open_to_write("log").add(later) }
    printed.push(answer.utf8_lossy())
  }) catch _ {
    has_stopped = true
  }

  expect printed == answers[..log[..cut].count("\n")]
  expect has_stopped == not log[..cut].ends_with("\n")
}

// Has each stream's name lead to one file, as it does when all three are redirected to it.
fn link_streams_to(target: Path) {
  io.make_folders("/dev")
  file_details.make_symlink(target, "/dev/stdin")
  file_details.make_symlink(target, "/dev/stdout")
  file_details.make_symlink(target, "/dev/stderr")
}

test "a stream that can't be looked at isn't taken for the input file"
    with Fs, Disk, FileInfo, FileControl = FakeDisk.new() {
  io.save("/tmp/log", "")
  expect find_output_that_is_input() is none

  link_streams_to("/tmp/log")
  expect "{find_output_that_is_input() else "neither"}" == "standard output"
  Fs.denied = ["/dev/stdout"]
  expect "{find_output_that_is_input() else "neither"}" == "standard error"
  Fs.denied = ["/dev/stdin"]
  expect find_output_that_is_input() is none
}
