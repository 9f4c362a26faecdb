// Reads a run's JUnit XML files, and works out how each test did.
import error
import io
import ./codebase { Codebase }
import ./outcomes { Outcome }
import ./python { Case, Python }
import ./suite { Suite }

// The files are named by their paths below `root`.
pub fn read_cases(root: Path, files: [Text]) -> List<Case> {
  var cases = List<Case>()
  for file in files {
    path = root.resolve_inside(file) catch _ {
      fail error.other("{file} isn't a path below the project's folder")
    }

    cases.append(Python.test_cases(io.read(path)) catch python.Malformed(xml) {
      fail error.other("{file} isn't well-formed XML: {xml.reason}")
    })
  }

  cases
}

// Returns the outcome of each test that a case counts for, whether or not it's tagged.
pub fn outcomes_by_key(cases: [Case], code: Codebase, suite: Suite) -> Map<Text, Outcome> {
  var mentions = List<Mention>()
  for case in cases {
    outcome = outcome_of(case)
    credit = suite.credit_for(code, case.classname, case.name)

    // Where it's in doubt which test ran, none of them gets a pass, and none escapes a failure.
    for test in if outcome == :passed { credit.certain } else { credit.possible } {
      mentions.push(Mention { key: test.key, outcome })
    }
  }

  worst_outcomes(mentions)
}

fn outcome_of(case: Case) -> Outcome {
  claim (result == :failed) == any child in case.children {
    child.name is "failure" | "error" or (child.name == "skipped" and child.kind == "pytest.xfail")
  }

  claim (result == :passed)
    == every child in case.children { child.name is not "failure" | "error" | "skipped" }

  if case.children.any(child => child.name is "failure" | "error") { return :failed }
  skips = case.children.filter(child => child.name == "skipped")
  if skips.is_empty() { return :passed }
  if skips.any(skip => skip.kind == "pytest.xfail") { :failed } else { :skipped }
}

data Mention { key: Text, outcome: Outcome }

fn worst_outcomes(mentions: [Mention]) -> Map<Text, Outcome> {
  // A test has the outcome of one of its cases.
  claim every key, outcome in result { mentions.has(Mention { key, outcome }) }

  // It failed if any case did, and passed only if all did.
  claim every mention in mentions {
    result.get(mention.key) is some(outcome)
      and (mention.outcome != :failed or outcome == :failed)
      and (outcome != :passed or mention.outcome == :passed)
  }

  var worst = Map<Text, Outcome>()
  for mention in mentions {
    worst[mention.key] = mention.outcome.or_worse(worst.get(mention.key) else :passed)
  }

  worst
}
