// stringer JOB DIAGRAM [--shade-weight METERS]
//
// Groups a roof's solar panels into strings, and compares that plan with the old module's.
import cli
import io
import ./diagram
import ./job { Job }
import ./measure { ShadeWeight }
import ./new_plan
import ./old_plan
import ./report

// Groups a roof's solar panels into strings with similar shade and short cable runs.
data Options {
  job_file: cli.File,                // the equipment and the roof, in JSON
  diagram_file: cli.File,            // where to save the diagram, as SVG
  shade_weight: ShadeWeight = 0.25,  // the cable that's worth one point of shade penalty
}

Options is cli.Cli {
  job_file as "JOB", diagram_file as "DIAGRAM", shade_weight as "--shade-weight METERS"
}

table Trouble | exit_code: u8 {
  refused     | 1
  bad_input   | 2
  lost_output | 3
}

type Failure { trouble: Trouble, message: LogLine }

fn read_job(file: cli.File) -> Job {
  contents = io.read(file.path()) catch e { fail Failure { trouble: :bad_input, message: "{e}" } }
  Job.parse(contents) catch e { fail Failure { trouble: :bad_input, message: "{file}: {e}" } }
}

fn check_files_differ(options: Options) {
  is_same = io.is_same_file(options.job_file.path(), options.diagram_file.path()) catch e {
    fail Failure { trouble: :bad_input, message: "{e}" }
  }

  if is_same {
    fail Failure { trouble: :bad_input, message: "the diagram would replace the job file" }
  }
}

fn run(options: Options) {
  // A refused job leaves no diagram and no tables.
  claim before io.save(_, _) { new_plan.make returned _ }
  claim before io.write_stdout(_) { new_plan.make returned _ }

  // What's drawn and tabulated is this job's checked plans, each in its own place.
  claim before new_plan.make(earlier, weight, _) {
    old_plan.make returned earlier and weight == options.shade_weight
  }

  claim before old_plan.make(given) { read_job returned given }
  claim before diagram.svg(_, earlier, later) {
    old_plan.make returned earlier and new_plan.make returned later
  }

  claim before report.text(earlier, later) {
    old_plan.make returned earlier and new_plan.make returned later
  }

  // Just that drawing and those tables are output, and a run that succeeds has output both.
  claim before io.save(_, contents) { diagram.svg returned contents }
  claim before io.write_stdout(contents) { report.text returned contents }
  claim if succeeds { io.save returned _ and io.write_stdout returned _ }

  // The diagram never replaces the job.
  claim before io.save(saved, _) {
    any io.read(source, _) returned _ { io.is_same_file(source, saved) returned false }
  }

  check_files_differ(options)
  work = read_job(options.job_file)
  (before, after) = {
    row_by_row = old_plan.make(work)
    (row_by_row, new_plan.make(row_by_row, options.shade_weight))
  } catch reason {
    fail Failure { trouble: :refused, message: "the plan is refused: {reason}" }
  }

  io.save(options.diagram_file.path(), diagram.svg(work.title, before, after)) catch e {
    fail Failure { trouble: :lost_output, message: "couldn't save the diagram: {e}" }
  }

  io.write_stdout(report.text(before, after)) catch e {
    fail Failure { trouble: :lost_output, message: "the tables are incomplete: {e}" }
  }
}

fn main() -> u8 {
  options = cli.read<Options>("stringer") catch e { return cli.report(e) }
  run(options) catch e {
    return io.report(e.trouble.exit_code, "stringer: {e.message}")
  }

  0
}
