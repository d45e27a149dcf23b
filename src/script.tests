fn edits(script: Str) -> List<Edit> {
  var found = List<Edit>()
  each_edit(script, :wide, step => found.push(step))
  found
}

fn put(key: Str, value: Str) -> Edit { :put(copy key.bytes, copy value.bytes) }

test "each kind of line" {
  expect edits("# notes\n\nput a\\x20b two  words\r\nput c\ncommit\ndelete c\n")
    == [put("a b", "two  words"), put("c", ""), :commit, :delete(['c']), :commit]
  expect edits("put a 1\ncommit\n") == [put("a", "1"), :commit]
  expect edits("").is_empty()
}

test "a bad line is named, and no edit is made" {
  (line, problem) = each<(Text, Problem)>(
    ("get a\n", :not_an_edit),
    ("delete a b\n", :not_an_edit),
    ("put a \\q\n", :bad_escape),
    ("put a 12", :cut_short),
    ("put  1\n", :bad_record(:key_size(0))),
    ("put a {"v".repeat(1000)}\n", :bad_record(:too_large(1001, :wide))),
  )

  var applied = 0
  expect each_edit("put a 1\ncommit\n{line}", :wide, _ => applied += 1) fails BadLine {
    number: 3,
    problem,
  }

  expect applied == 0
}
