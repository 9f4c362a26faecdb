// reqlink PROJECT COMMAND
//
// Exits with 1 if `status` finds anything left to do, and with 2 if a command can't be carried out.
import cli
import io
import ./project { Project }
import ./render
import ./report { Report }

// Links requirements to tagged Python functions and tests, and tracks their reviews.
data Options {
  project: cli.File,    // the folder with requirements.md and the Python code
  skipped: List<Text>,  // leave out a file or folder, by its path below PROJECT
  command: Command,
}

type Command =
  | status  // print the evidence table, the review queue and any problems

Options is cli.Cli {
  project as "PROJECT", skipped as "--skip PATH", command as "COMMAND"
}

fn status(project: Project) -> u8 {
  report = Report(project, Map())
  io.write_stdout(render.status(report))
  if report.passes() { 0 } else { 1 }
}

fn run(options: Options) -> u8 {
  root = options.project.path()
  project = Project.load(root, options.skipped)
  match options.command {
    :status => status(project)
  }
}

fn main() -> u8 {
  options = cli.read<Options>("reqlink") catch e { return cli.report(e) }
  run(options) catch e { io.report(2, "reqlink: {e}") }
}
