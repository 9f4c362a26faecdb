// Describes one Python source file, using Python's own tokenize and ast. python.py answers the
// port.

pub type Kind = function | class | variable | imported

// A name that a module or a class binds. What's nested in a function is part of that function.
pub data Definition {
  name: Text,  // Such as "limit" or "Pump.start".
  kind: Kind,
  // Every statement that binds or changes the name, in a form that doesn't depend on layout.
  logic: Text,
}

pub data Comment {
  line: Int,
  text: Text,
  owner: Text?,  // The function or class that it's in, or just above.
}

pub data Outline {
  comments: List<Comment>,  // Only those with an @ in them.
  definitions: List<Definition>,
  error: Text?,  // Why the file couldn't be parsed. It then has no definitions.
}

pub port Python {
  outline(source: [u8]) readonly -> Outline
}
