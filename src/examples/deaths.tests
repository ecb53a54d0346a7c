// `die`.

import server/scenarios { CommandResult }
import ../main { expect_run }

test "deaths empty a pen" with scenarios {
  input = "stock a 1 100\nstock a 1 200\ndie a 1\ndie a 2\ndie a 1\ngrow a 5\nshow a 100\n"
  stdout = "ok 1 100\nok 1 200\nok 1 100\nerror too-few\nok 1 200\nerror too-few\ntotal 0 0\n"
  stderr = "line 4: too-few\nline 6: too-few\n"
  expect_run(input, CommandResult { exit_code: 1, stdout, stderr })
}
