// reqlink PROJECT
import cli
import io
import ./requirements

// Links requirements to tagged Python functions and tests, and tracks their reviews.
data Options { project: cli.File }

Options is cli.Cli { project as "PROJECT" }

fn run(root: Path) -> u8 {
  for id, requirement in requirements.parse(io.read_text("{root}/requirements.md")) {
    io.write_stdout("{id}: {requirement.title}\n")
  }

  0
}

fn main() -> u8 {
  options = cli.read<Options>("reqlink") catch e { return cli.report(e) }
  run(options.project.path()) catch e { io.report(2, "reqlink: {e}") }
}
