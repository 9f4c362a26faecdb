// Describes one Python source file, using Python's own tokenize and ast, or one JUnit XML file,
// using its expat. python.py answers the port, with the package in outliner/.

// A class's header is its decorators and bases without its body, and is named as in "Pump.<class>".
// An enum that uses `auto()` has a second one with just its variables, as in "Level.<members>".
// A name with an `import *` below it has a precedence, such as "MAX or *", that has both in order.
pub type Kind = function | class | header | variable | imported | precedence

// Such as "limit" or "Pump.start". With a colon, two definitions could share a key in a snapshot.
pub type Name = Text where not it.has(':')

// A name that a module or a class binds. What's nested in a function is part of that function. A
// precedence has only a name, a kind and its logic.
pub data Definition {
  name: Name,
  kind: Kind,
  // Every statement that binds or changes the name, in a form that doesn't depend on layout.
  logic: Text,
  // True of any variable but a module that's only imported and called, as by `logging.disable()`.
  // It's also true of a class whose name is assigned to, and a function whose name always is.
  is_constant: Bool = false,
  references: List<Reference> = [],
  bases: List<Reference> = [],
  makers: List<Reference> = [],  // What's called to make a class's bases, or a variable's value.
  imports: List<Import> = [],  // Where the name comes from. Every `import *` is under the name "*".
  // What's assigned to through those imports, whole or in part, as by `limits.MAX = 50`.
  assigned: List<Reference> = [],
  pytest: Pytest = Pytest {},
  bindings: List<Binding> = [],
  bodies: List<Body> = [],  // There's more than one if the name is defined again.
  // The names in an `__all__` that's written out once, and never changed.
  exports: List<Text>? = none,
}

// A `def` or a `class` statement.
pub data Body {
  start: Place,
  is_class: Bool,
  // What each of a class's bases may be, in order, without its metaclass or type arguments.
  parents: List<List<Value>>,
}

// A statement that gives a name a value. It's sure to replace what was bound from one place up to
// another. Under an `if` that's only what's in its own branch, and under a `try` it's nothing.
pub data Binding { value: Value, place: Place, replaces_from: Place, replaces_to: Place }

pub type Value =
  | defined(Size)  // One of the definition's bodies.
  | imported(Import)
  | assigned(List<Read>)  // `wrap(a)` is taken for a, as it would be with a decorator.
  | listed(List<Read>)    // A list or a tuple, whose attribute "*" is each of its items.
  | deleted
  // It can't be run, like None. One also follows an `if` whose branches all bind the name, to
  // replace what's above that.
  | nothing

// A name in this file, as it is at some place, and the attributes that follow it.
pub data Read { name: Text, attributes: List<Text>, place: Place }

pub type Place = Int  // It counts up from 0 through the file.

// What a definition tells pytest, as far as that's written out in plain strings.
pub data Pytest {
  is_fixture: Bool = false,   // It's decorated with `fixture`, and so is never run as a test.
  declared: List<Text> = [],  // The name in `fixture(name=...)`.
  // It has no such name, but is decorated or computed, so it may be a fixture under its own.
  may_be_unnamed_fixture: Bool = false,
  requested: List<Text> = [],      // The names in `usefixtures(...)` and `getfixturevalue(...)`.
  plugins: List<List<Text>> = [],  // The path of each module that `pytest_plugins` lists.
}

// For `from ..a.b import c`, the level is 2, the path is ["a", "b"] and the name is "c".
pub data Import { level: Size, path: List<Text>, name: Text? }

// A use of something, with the attributes that follow it, such as the b and c of `a.b.c`.
pub data Reference { origin: Origin, attributes: List<Text> }

pub type Origin =
  | top_level(Text)   // A name of the module's, or a built-in one.
  | imported(Import)  // A name that the function imports for itself.
  | parameter(Text)
  | own_class   // A method's self or cls.
  | class_body  // A name in a class's body, which may be its member. It's the first attribute.
  | base_class  // super()
  | unknown     // A local variable, or the value of an expression.

// Where only part of a comment is about commented-out code, each part is a Comment of its own.
pub data Comment {
  line: Int,
  text: Text,
  owner: Owner?,  // The function or class that it's in, or just above.
}

// A definition's name, and which of its bodies is meant.
pub data Owner { name: Text, number: Size }

pub data Outline {
  comments: List<Comment>,  // Only those with an @ in them.
  definitions: List<Definition>,
  error: Text?,  // Why the file couldn't be parsed. It then has no definitions.
}

// A `testcase` element. An attribute that's left out is empty.
pub data Case { classname: Text, name: Text, children: List<Element> }

pub data Element { name: Text, kind: Text }  // The kind is its `type` attribute.
pub data Malformed { reason: Text }

pub port Python {
  outline(source: [u8]) readonly -> Outline
  test_cases(report: [u8]) readonly -> List<Case> fails Malformed
}
