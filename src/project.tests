import file_details
import system { FakeDisk }

with Fs, Disk, FileInfo, FileControl = FakeDisk.new()

fn add_tagged(files: [Str]) {
  Fs.files["p/requirements.md"] = copy "## A-1: a".bytes
  for file in files {
    Fs.files["p/{file}"] = copy "def f(): pass  # @req A-1".bytes
  }
}

test "every Python file is read, unless it's hidden, skipped or in a virtual environment" {
  add_tagged([
    "a.py", "deep/er/b.py", "notes.txt", ".git/c.py", "deep/.d.py", "env/pyvenv.cfg", "env/e.py",
    "build/f.py", "builder.py", "old.py",
  ])
  project = Project.load("p", ["./build/", "old.py"])
  expect project.tags.map(tag => tag.file) == ["a.py", "builder.py", "deep/er/b.py"]
  expect project.unreadable == []
}

test "a broken file is a problem, and so is a link that may lead to code" {
  add_tagged(["lib/a.py"])
  Fs.files["p/broken.py"] = copy "def f(:".bytes
  file_details.make_symlink("lib", "p/shared")
  file_details.make_symlink("lib/a.py", "p/b.py")
  file_details.make_symlink("requirements.md", "p/README")
  expect Project.load("p", []).unreadable.map(problem => "{problem}") == [
    "b.py can't be read: it's a link or a special file",
    "broken.py can't be read: line 1: invalid syntax",
    "shared can't be read: it's a link or a special file",
  ]
}

test "a file that's denied stops the run" {
  add_tagged(["a.py"])
  Fs.denied = ["p/a.py"]
  expect Project.load("p", []) fails io.Error { reason: :denied, .. }
}
