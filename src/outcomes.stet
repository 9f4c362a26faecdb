// How a test did in a run, how it stands now, and which of those is the worse.

// Several tests or cases together have the state with the highest severity.
pub table State | severity: Int {
  passed        | 0
  missing       | 1
  skipped       | 2
  outdated      | 3
  failed        | 4
}

// The states that a run can give.
pub type Outcome = passed | skipped | failed

pub table Outcome.state(self) -> State {
  :passed  => :passed
  :skipped => :skipped
  :failed  => :failed
}

// Returns the item with the worst state, or the first of those that tie.
pub fn worst<T>(items: [T], state_of: fn(T) -> State) -> read T {
  require not items.is_empty()
  claim (state_of(result) == :passed) == items.all(item => state_of(item) == :passed)

  items.max_by(item => state_of(item).severity) else panic("there is an item")
}

pub fn Outcome.or_worse(self, other: Outcome) -> Outcome {
  if other.state().severity > @state().severity { other } else { self }
}
