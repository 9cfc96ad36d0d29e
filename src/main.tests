// These tests run the real main on a simulated machine.
import server/scenarios { CommandResult, run_command, start_command }
import ./audit { Game }
import ./samples { small_job_file }

const small_plan: Str = embed "../test/small_plan.txt"

fn with_tool(scene: fn()) {
  scenarios.run(main, autostart: false, files: [("job.txt", small_job_file)], scene)
}

test "a job is read from a file or from standard input" with scenarios {
  with_tool(() => {
    expect run_command("job.txt") == CommandResult { stdout: small_plan }
    expect run_command("", input: small_job_file) == CommandResult { stdout: small_plan }
  })
}

test "a mistake in the job exits with 1, and prints no plan" with scenarios {
  with_tool(() => {
    expect run_command("", input: small_job_file.replace("2 x Bonus", "2 x Promo"))
      == CommandResult { exit_code: 1, stderr: "cardplan: line 25: there's no [deck Promo]\n" }
    expect run_command("", input: small_job_file.replace("= 80", "= 1000000000")) == CommandResult {
      exit_code: 1,
      stderr: "cardplan: the deck Base needs more than 1,000,000,000 of one card\n",
    }

    scenarios.write_file("latin1.txt", [u8(0xe9)])
    expect run_command("latin1.txt")
      == CommandResult { exit_code: 1, stderr: "cardplan: the job file isn't UTF-8 text\n" }
  })
}

test "a missing file or a wrong option exits with 2" with scenarios {
  with_tool(() => {
    expect run_command("x")
      == CommandResult { exit_code: 2, stderr: "cardplan: \"x\": no such file or folder\n" }
    expect run_command("--fast job.txt").exit_code == 2
    expect run_command("--effort 0 job.txt").exit_code == 2
    expect run_command("--help").stdout.contains("usage")
  })
}

test "a reader that goes away ends the tool with 141" with scenarios {
  with_tool(() => {
    process = start_command("job.txt")
    process.close_output()
    expect process.wait_for_exit(1m) == 141
  })
}

test "following the printed plan gives every backer the right cards" (game: Game) with scenarios {
  set_time_limit(120s)
  with_tool(() => {
    run = run_command("--effort 1", input: game.file())
    expect run.exit_code == 0 and run.stderr == ""
    game.audit(run.stdout)
  })
}
