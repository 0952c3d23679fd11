// stringer JOB [--shade-weight METERS]
//
// Groups a roof's solar panels into strings, and compares that plan with the old module's.
import cli
import io
import ./job { Job }
import ./measure { ShadeWeight }
import ./new_plan
import ./old_plan
import ./report

// Groups a roof's solar panels into strings with similar shade and short cable runs.
data Options {
  job_file: cli.File,                // the equipment and the roof, in JSON
  shade_weight: ShadeWeight = 0.25,  // the cable that's worth one point of shade penalty
}

Options is cli.Cli { job_file as "JOB", shade_weight as "--shade-weight METERS" }

table Trouble | exit_code: u8 {
  refused     | 1
  bad_input   | 2
  lost_output | 3
}

type Failure { trouble: Trouble, message: LogLine }

fn read_job(file: cli.File) -> Job {
  contents = io.read(file.path()) catch e { fail Failure { trouble: :bad_input, message: "{e}" } }
  Job.parse(contents) catch e { fail Failure { trouble: :bad_input, message: "{file}: {e}" } }
}

fn run(options: Options) {
  work = read_job(options.job_file)
  (before, after) = {
    row_by_row = old_plan.make(work)
    (row_by_row, new_plan.make(row_by_row, options.shade_weight))
  } catch reason {
    fail Failure { trouble: :refused, message: "the plan is refused: {reason}" }
  }

  io.write_stdout(report.text(before, after)) catch e {
    fail Failure { trouble: :lost_output, message: "the tables are incomplete: {e}" }
  }
}

fn main() -> u8 {
  options = cli.read<Options>("stringer") catch e { return cli.report(e) }
  run(options) catch e {
    return io.report(e.trouble.exit_code, "stringer: {e.message}")
  }

  0
}
