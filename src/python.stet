// Describes one Python source file, using Python's own ast. python.py answers the port.

pub type Kind = function | class | variable | imported

// A name that a module or a class binds. What's nested in a function is part of that function.
pub data Definition {
  name: Text,  // Such as "limit" or "Pump.start".
  kind: Kind,
  // Every statement that binds or changes the name, in a form that doesn't depend on layout.
  logic: Text,
}

pub data Outline {
  definitions: List<Definition>,
  error: Text?,  // Why the file couldn't be parsed. It then has no definitions.
}

pub port Python {
  outline(source: [u8]) readonly -> Outline
}
