fn nothing() -> Evidence { Evidence { tagged: Map(), helpers: Map() } }

fn evidence(helper: Text) -> Evidence {
  logic: Text = "g()"
  Evidence {
    tagged: Map.of_pairs([("f", Frozen.of(logic))]),
    helpers: Map.of_pairs([("g", Frozen.of(helper))]),
  }
}

fn leaf() -> Snapshot {
  Snapshot { wording: "a", children: [], code: evidence("1"), tests: evidence("2") }
}

fn states(now: Snapshot, saved: Snapshot?) -> Text {
  found =
    assess(now, saved.map(snapshot => Review { reviewer: "Ann", time: Moment.epoch(), snapshot }))
  "{found.wording} {found.children} {found.code} {found.tests}"
}

test "each part is compared with its own copy" {
  expect states(leaf(), none) == "unreviewed unreviewed unreviewed unreviewed"
  expect states(leaf(), leaf()) == "current current current current"
  expect states(Snapshot { ..leaf(), wording: "b" }, leaf()) == "outdated current current current"
  expect states(Snapshot { ..leaf(), children: ["B-1"] }, leaf())
    == "current outdated current current"
  expect states(Snapshot { ..leaf(), code: evidence("3") }, leaf())
    == "current current outdated current"
  expect states(Snapshot { ..leaf(), tests: nothing() }, leaf())
    == "current current current missing"
}

test "a parent needs no evidence, but losing what it had reopens its review" {
  parent = Snapshot { wording: "a", children: ["B-1"], code: nothing(), tests: nothing() }
  expect states(parent, none) == "unreviewed unreviewed not_needed not_needed"
  expect states(parent, Snapshot { ..parent, tests: evidence("2") })
    == "current current not_needed outdated"
}
