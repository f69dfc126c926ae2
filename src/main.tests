// The command line, and reading its two files. The other subjects are in command/.
import server/scenarios { CommandResult, run_command }
import ./sets { drive }
import ./command/tool { refusal, run_on, with_tool }

test "bad input is refused with 2" with scenarios {
  with_tool(() => {
    expect run_on(drive, "{drive}chain other: z") == refusal("new:4: there is no task named z")
    expect run_on("", drive) == refusal("old: there are no chains")
    expect run_command("absent new") == refusal("absent: no such file or folder")
    expect run_on(drive, drive, "--for 0ms")
      == refusal("--for has to be a time from 1us to 1e9s, such as 500ms")
    expect run_on(drive, drive.replace("10ms", "1e9s"))
      == refusal("these tasks need a run of over 1e9s, so choose a length with --for")
    expect run_command("old").exit_code == 2
  })
}

test "a comment that ends with a lone CR doesn't hide the next line" with scenarios {
  new_text = "task pedal period=10ms run=1ms priority=2 writes=p\r\n"
    + "# added by the update\r"
    + "task logger period=10ms run=5ms priority=1\n"
    + "task motor period=10ms run=1ms priority=0 reads=p\n"
    + "chain drive: pedal -> motor\n"
  report = """
    Ran each task set for 70ms.
    old: load 20.0%, no deadline missed
    new: load 70.0%, no deadline missed

    chain drive: SLOWER
      pedal -> motor
            best age  worst age  worst reaction  overwritten unread
      old        2ms        2ms            12ms              0 of 7
      new        7ms        7ms            17ms              0 of 7
      swap       2ms        2ms            12ms              0 of 7
      Swap the priorities of pedal (2) and logger (1). The rerun adds no missed deadline.

    Troubled chains: drive

    """
  with_tool(() => {
    expect run_on(drive, new_text) == CommandResult { exit_code: 1, stdout: report }
  })
}

test "--help covers budgets, plans and saving" with scenarios {
  with_tool(() => {
    help = run_command("--help").stdout
    expect help.contains("budget drive age=10ms reaction=25ms") and help.contains("--plan")
    expect help.contains("--save FILE")
  })
}
