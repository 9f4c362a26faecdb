// reqlink PROJECT COMMAND
//
// Exits with 1 if `status` finds anything left to do, and with 2 if a command can't be carried out.
import cli
import error
import io
import unicode
import ./junit
import ./ledger
import ./links
import ./matrix
import ./project { Project }
import ./python { Case }
import ./render
import ./report { Report }
import ./runs { Runs }

// Links requirements to tagged Python functions and tests, and tracks their reviews and results.
data Options {
  project: cli.File,    // the folder with requirements.md and the Python code
  skipped: List<Text>,  // leave out a file or folder, by its path below PROJECT
  command: Command,
}

type Command =
  | status  // print the evidence table, the review queue and any problems
  | show(id: Text)  // print what a review covers, and what has changed since the last one
  | matrix  // print each requirement's code and tests as CSV
  | approve(ids: Ids, Approval)  // record that you have reviewed these requirements
  | record(files: Files)  // save a test run's results, from JUnit XML files below PROJECT

type Ids = List<Text> where it.size > 0
type Files = List<Text> where it.size > 0
type Reviewer = Text where not unicode.trim(it).is_empty(), "can't be blank"

data Approval {
  reviewer: Reviewer,  // who did the review
}

Approval is cli.Cli { reviewer as "--by NAME" }

Options is cli.Cli {
  project as "PROJECT", skipped as "--skip PATH", command as "COMMAND"
}

// Nothing is ever written but approvals and results.
claim never uses files except [files.read, ledger.save_approvals, runs.save_run]

fn current_report(root: Path, project: Project, recorded: Runs?) -> Report {
  Report(project, ledger.load(root).reviews, recorded)
}

fn status(report: Report) -> u8 {
  claim if succeeds { (result == 0) == report.passes() }

  io.write_stdout(render.status(report))
  if report.passes() { 0 } else { 1 }
}

fn show(root: Path, project: Project, recorded: Runs?, id: Str) -> u8 {
  check_known(project, id)
  io.write_stdout(render.details(current_report(root, project, recorded), id))
  0
}

fn print_matrix(report: Report) -> u8 {
  claim if succeeds { result == 0 and io.printed() == matrix.csv(report).bytes }

  // The CSV has no place for problems, but an unknown tag is always reported.
  if not report.problems.is_empty() { io.print_error(render.problems(report.problems).trim_end()) }
  io.write_stdout(matrix.csv(report))
  0
}

fn approve(root: Path, project: Project, recorded: Runs?, ids: [Text], reviewer: Str) -> u8 {
  for id in ids { check_known(project, id) }
  check_readable(project, "approved")
  ledger.save_approvals(root, project, ids, reviewer, Clock.now())
  io.write_stdout(render.approvals(current_report(root, project, recorded), ids))
  0
}

fn record(root: Path, project: Project, files: [Text]) -> u8 {
  check_readable(project, "recorded")
  _ = ledger.load(root)  // A damaged one stops any command.
  if project.outcomes.is_empty() {
    fail error.other("nothing was recorded, as no case in the run counts for a tagged test")
  }

  runs.save_run(root, project, files, Clock.now())
  problems = links.problems(project.catalog, project.tags)
  io.write_stdout(render.recorded(project.counted_outcomes(), problems))
  0
}

fn check_readable(project: Project, verb: LogLine) {
  if not project.unreadable.is_empty() {
    io.print_error(render.problems(project.unreadable).trim_end())
    fail error.other("nothing was {verb}, as these files may hold evidence. Mend or --skip them")
  }
}

fn check_known(project: Project, id: Str) {
  if not project.catalog.has(id) { fail error.other("unknown requirement {id}") }
}

fn run(options: Options) -> u8 {
  claim if options.command is not :approve(_, _) { ledger.save_approvals never called }

  // Only what the user named is approved, in the name that they gave, and once every file was read.
  claim before ledger.save_approvals(_, found, saved_ids, reviewer, _) {
    options.command is :approve(ids, approval)
      and saved_ids == ids
      and reviewer == approval.reviewer
      and found.unreadable.is_empty()
  }

  claim if succeeds and options.command is :approve(_, _) { ledger.save_approvals returned _ }

  // Only `record` changes a result, and only once every file was read and a tagged test was run.
  claim if options.command is not :record(_) { runs.save_run never called }
  claim before runs.save_run(_, found, saved_files, _) {
    options.command is :record(files)
      and saved_files == files
      and found.unreadable.is_empty()
      and not found.outcomes.is_empty()
  }

  claim if succeeds and options.command is :record(_) { runs.save_run returned _ }

  // Damaged results stop an approval before it is saved.
  claim before ledger.save_approvals(_, _, _, _, _) { runs.load returned _ }

  // The exit code of `status` is that of the report on the files that it read.
  claim if succeeds and options.command is :status {
    last Project.load returned found
      and last ledger.load returned saved
      and last runs.load returned results
      and (result == 0) == Report(found, saved.reviews, results).passes()
  }

  // `matrix` prints the CSV of that same report, and nothing else.
  claim if succeeds and options.command is :matrix {
    last Project.load returned found
      and last ledger.load returned saved
      and last runs.load returned results
      and io.printed() == matrix.csv(Report(found, saved.reviews, results)).bytes
      and result == 0
  }

  root = options.project.path()
  cases: List<Case> = if options.command is :record(files) {
    junit.read_cases(root, files)
  } else {
    []
  }

  project = Project.load(root, options.skipped, cases)
  recorded = runs.load(root)  // If it's damaged, no command gets to save anything.
  match options.command {
    :status => status(current_report(root, project, recorded))
    :show(id) => show(root, project, recorded, id)
    :matrix => print_matrix(current_report(root, project, recorded))
    :approve(ids, approval) => approve(root, project, recorded, ids, approval.reviewer)
    :record(files) => record(root, project, files)
  }
}

pub fn main() -> u8 {
  options = cli.read<Options>("reqlink") catch e { return cli.report(e) }
  run(options) catch e { io.report(2, "reqlink: {e}") }
}
