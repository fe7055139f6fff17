import file_details
import system { FakeDisk }
import ./corpus { Corpus }

with Fs, Disk, FileInfo, FileControl = FakeDisk.new()

fn put(name: Str, contents: Str = "date: 1860\n\nAe") {
  Fs.files["texts/{name}"] = copy contents.bytes
}

fn problems_reported() -> List<Text> {
  _ = documents("texts") catch e { return e.problems }
  []
}

test "every text is loaded, however deep, and those of one date go by file name" {
  for name in [
    "z.txt", "b/c/d.Txt", "a.b.txt", "e.txt/f.txt", ".g.txt", ".h/i.txt", "b/.j.txt", "k.txt.bak",
    "ltxt",
  ] {
    put(name)
  }

  expect Corpus(documents("texts")).documents.map(text => text.title)
    == ["a.b.txt", "b/c/d.Txt", "e.txt/f.txt", "z.txt"]
}

test "each kind of fault is reported, with its file" {
  (contents, reason) = each(
    ("", "it needs a header"),
    ("date: 1860\nAe", "line 2 should start with"),
    ("date: 1860\ndate: 1861\n\nAe", "the header has more than one date"),
    ("date: 1860\n\n", "it has no words"),
  )
  put("a.txt")
  put("b/c.txt", contents)
  expect problems_reported() is [problem] and problem.starts_with("b/c.txt: {reason}")
}

test "a link is reported, whether it leads to a text, a folder or nothing" {
  put("old/a.txt")
  targets: List<Path> = ["old/a.txt", "old", "lost"]
  file_details.make_symlink(targets[each(0..3)], "texts/more")
  expect problems_reported() == ["more: it's a link or a special file, which can't be loaded"]
}

test "a text or a folder that can't be read is reported" {
  for name in ["a.txt", "old/b.txt"] { put(name) }
  paths: List<Path> = ["texts/old", "texts/old/b.txt"]
  locked = paths[each(0..2)]
  file_details.chmod(locked, 0)
  expect problems_reported() is [problem] and problem.contains(locked.display())
}

test "a folder that can't be read doesn't hide the other faults" {
  for name in ["a.txt", "old/b.txt"] { put(name, "date: 1860\n\n") }
  file_details.chmod("texts/old", 0)
  expect problems_reported()
    == [`"texts/old": access is denied`, "a.txt: it has no words after its header"]
}

test "a missing table is reported, and not taken for an empty one" {
  expect variant_table("table.csv") fails LoadError { problems: [_] }
}
