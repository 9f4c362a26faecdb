// Which inherited members a review covers.
import ./samples { reopened_by_changing_111 }

// Each way for a tagged function to reach MEMBER through the bases of a class.
table Inheritance | source: Str {
  mixin           | "class A:\n MEMBER\nclass M:\n def f(self): super().it  # @req A-1\nclass P(M, A): pass"
  inner_base      | "class O:\n class A:\n  MEMBER\nclass B(O.A):\n def f(self): self.it  # @req A-1"
  inherited_base  | "class O:\n class A:\n  MEMBER\nclass P(O): pass\nclass B(P.A):\n def f(self): self.it  # @req A-1"
  sibling_base    | "class O:\n class A:\n  MEMBER\n class B(A):\n  def f(self): self.it  # @req A-1"
  inner_class     | "class A:\n MEMBER\nclass O:\n class B(A): pass\ndef f(): O.B()  # @req A-1"
  metaclass       | "class A(type):\n MEMBER\nclass B(metaclass=A): pass\ndef f(): B.it  # @req A-1"
}

fn each_member() -> Str { each("it = 111", "def it(self): return 111") }

test "changing a member that's inherited in any way reopens the review" {
  source = each(Inheritance.all).source.replace("MEMBER", each_member())
  unrelated = "class Other:\n it = 111"
  found = reopened_by_changing_111([("a.py", source), ("b.py", unrelated)])
  expect found.size == 1 and found[0].starts_with("changed: code helper a.py::")
}

test "a base that a function makes may have any class's members" {
  base = each("make()", "Made", "Heir", "Kit.make()")
  use = each("self.it", "super().it", "B.it")
  source = """
    class A:
        {each_member()}
    def make(): return A
    class Kit: make = make
    Made = make()
    class Heir(Made): pass
    class B({base}):
        def f(self): {use}  # @req A-1
    """
  expect reopened_by_changing_111([("a.py", source)]) == ["changed: code helper a.py::A.it"]
}

test "a class's own member hides its made base's, except from super()" {
  (use, count) = each(("self.it", 0), ("super().it", 1))
  source = """
    class A:
        {each_member()}
    def make(): return A
    class B(make()):
        def it(self): {use}  # @req A-1
    """
  expect reopened_by_changing_111([("a.py", source)]).size == count
}

test "a base that's only named beside a function isn't in doubt" {
  source = """
    class A:
        {each_member()}
    class Plain: pass
    def log(): pass
    try: Base = Plain; log()
    except NameError: pass
    class B(Base):
        def f(self): self.it  # @req A-1
    """
  expect reopened_by_changing_111([("a.py", source)]) == []
}

test "a class inside a method isn't taken for that method's class" {
  source = """
    class A:
        {each_member()}
    class C:
        def f(self, base):  # @req A-1
            class Local(base):
                def g(self): self.it
    """
  expect reopened_by_changing_111([("a.py", source)]) == ["changed: code helper a.py::A.it"]
}
