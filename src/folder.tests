import ./tar_writer { entry, tar }

expect is_file_path(each("hosts", "nginx/sites enabled/.default", `a\x2db.mount`, "..a/é"))
expect not is_file_path(each("", "/hosts", "a/", "a//b", "./a", "a/../b", "a\nb"))

test "an archive's paths get one spelling, and its links become files" {
  folder = Folder.from_tar(tar([
    entry('5', "./"),
    entry('0', "./a//b", "old"),
    entry('0', "/a/b", "new"),
    entry('1', "./hard", link: "./a/b"),
    entry('2', "./soft", link: "../c"),
    entry('6', "./pipe"),
  ]))

  expect folder.files.map((path, digest) => "{path}: {folder.content(digest).utf8_lossy()}")
    == ["a/b: new", "hard: new", "soft: symbolic link to ../c\n"]
}

test "a path that leaves the folder, or a hard link to nothing, refuses the archive" {
  bad = each(entry('0', "../a"), entry('1', "a", link: "b"))
  expect Folder.from_tar(tar([bad])) fails error.Error { status: 400, .. }
}
