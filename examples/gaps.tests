import server/scenarios { CommandResult, run_command }

fn main_with_exit_code() -> u8 {
  main()
  0
}

test "the gaps example finds its log's one gap" with scenarios {
  scenarios.run(main_with_exit_code, () => {
    expect run_command("") == CommandResult { stdout: "1 gap\n" }
  })
}
