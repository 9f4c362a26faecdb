// reqlink PROJECT COMMAND
//
// Exits with 1 if `status` finds anything left to do, and with 2 if a command can't be carried out.
import cli
import error
import io
import unicode
import ./ledger
import ./project { Project }
import ./render
import ./report { Report }

// Links requirements to tagged Python functions and tests, and tracks their reviews.
data Options {
  project: cli.File,    // the folder with requirements.md and the Python code
  skipped: List<Text>,  // leave out a file or folder, by its path below PROJECT
  command: Command,
}

type Command =
  | status  // print the evidence table, the review queue and any problems
  | show(id: Text)  // print what a review covers, and what has changed since the last one
  | approve(ids: Ids, Approval)  // record that you have reviewed these requirements

type Ids = List<Text> where it.size > 0
type Reviewer = Text where not unicode.trim(it).is_empty(), "can't be blank"

data Approval {
  reviewer: Reviewer,  // who did the review
}

Approval is cli.Cli { reviewer as "--by NAME" }

Options is cli.Cli {
  project as "PROJECT", skipped as "--skip PATH", command as "COMMAND"
}

// Nothing is ever written but approvals.
claim never uses files except [files.read, ledger.save_approvals]

fn current_report(root: Path, project: Project) -> Report {
  Report(project, ledger.load(root).reviews)
}

fn status(report: Report) -> u8 {
  claim if succeeds { (result == 0) == report.passes() }

  io.write_stdout(render.status(report))
  if report.passes() { 0 } else { 1 }
}

fn show(root: Path, project: Project, id: Str) -> u8 {
  check_known(project, id)
  io.write_stdout(render.details(current_report(root, project), id))
  0
}

fn approve(root: Path, project: Project, ids: [Text], reviewer: Str) -> u8 {
  for id in ids { check_known(project, id) }
  if not project.unreadable.is_empty() {
    io.print_error(render.problems(project.unreadable).trim_end())
    fail error.other("nothing was approved, as these files may hold evidence. Mend or --skip them")
  }

  ledger.save_approvals(root, project, ids, reviewer, Clock.now())
  io.write_stdout(render.approvals(current_report(root, project), ids))
  0
}

fn check_known(project: Project, id: Str) {
  if not project.catalog.has(id) { fail error.other("unknown requirement {id}") }
}

fn run(options: Options) -> u8 {
  claim if options.command is not :approve(_, _) { ledger.save_approvals never called }

  // Only what the user named is approved, in the name that they gave, and once every file was read.
  claim before ledger.save_approvals(_, found, saved_ids, reviewer, _) {
    options.command is :approve(ids, approval)
      and saved_ids == ids
      and reviewer == approval.reviewer
      and found.unreadable.is_empty()
  }

  claim if succeeds and options.command is :approve(_, _) { ledger.save_approvals returned _ }

  // The exit code of `status` is that of the report on the files that it read.
  claim if succeeds and options.command is :status {
    last Project.load returned found
      and last ledger.load returned saved
      and (result == 0) == Report(found, saved.reviews).passes()
  }

  root = options.project.path()
  project = Project.load(root, options.skipped)
  match options.command {
    :status => status(current_report(root, project))
    :show(id) => show(root, project, id)
    :approve(ids, approval) => approve(root, project, ids, approval.reviewer)
  }
}

fn main() -> u8 {
  options = cli.read<Options>("reqlink") catch e { return cli.report(e) }
  run(options) catch e { io.report(2, "reqlink: {e}") }
}
