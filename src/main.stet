// cardplan [--effort N] [FILE]
//
// Reads a job from the file, or from standard input, and prints a plan for it.
import cli
import io
import system
import ./job_file
import ./planner
import ./report
import ./ways { Effort }

// Shares a game's cards among printing sheets, and chooses how many of each sheet to print.
data Options {
  file: cli.File?,      // the pledges, deck lists, spoilage allowance and printer's prices
  effort: Effort = 10,  // how long to search for a cheaper plan
}

Options is cli.Cli { file as "FILE" }

table Failure  | exit_code: u8 {
  invalid_job  | 1
  read_failed  | 2
  write_failed | 3
}

fn stop(failure: Failure, message: Str) -> u8 {
  io.report(failure.exit_code, "cardplan: {system.unquoted_line(message)}")
}

fn main() -> u8 {
  options = cli.read<Options>("cardplan") catch e { return cli.report(e) }
  input = io.reader_or_stdin(options.file?.path()).read_all() catch e {
    return stop(:read_failed, "{e}")
  }

  text = input.utf8() else return stop(:invalid_job, "the job file isn't UTF-8 text")
  outcome = planner.plan_job(job_file.parse(text), options.effort) catch e {
    return stop(:invalid_job, "{e}")
  }

  io.with_stdout(print => print(report.write(outcome))) catch e {
    return stop(:write_failed, "the plan is incomplete: {e}")
  }

  0
}
