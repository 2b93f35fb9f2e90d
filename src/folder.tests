import random
import ./tar_writer { entry, pax_record, tar }

expect is_file_path(each("hosts", "nginx/sites enabled/.default", `a\x2db.mount`, "..a/é"))
expect not is_file_path(each("", "/hosts", "a/", "a//b", "./a", "a/../b", "a\nb"))

test "an archive's paths get one spelling, and its links become files" {
  folder = Folder.from_tar(tar([
    entry('5', "./"),
    entry('0', "./a//b", "old"),
    entry('0', "/a/b", "new"),
    entry('1', "./hard", link: "./a/b"),
    entry('2', "./soft", link: "../c"),
    entry('6', "./pipe"),
  ]))

  expect folder.files.map((path, digest) => "{path}: {folder.content(digest).utf8_lossy()}")
    == ["a/b: new", "hard: new", "soft: symbolic link to ../c\n"]
}

test "a directory that's marked only by its last slash isn't a file" {
  folder = Folder.from_tar(tar([entry('0', each("a/", "./")), entry('0', "a/b")]))
  expect folder.files.keys() == ["a/b"]
}

test "a pipe's second name is left out, as its first is" {
  folder = Folder.from_tar(tar([entry('6', "./a"), entry('1', "./b", link: "./a")]))
  expect folder.files.is_empty()
}

test "a path that leaves the folder, or a hard link to nothing, refuses the archive" {
  bad = each(entry('0', "../a"), entry('1', "a", link: "b"))
  expect Folder.from_tar(tar([bad])) fails error.Error { status: 400, .. }
}

// One entry, in any of the ways that a tar may write it. Its path and its link are each in its own
// header, a GNU one or a pax one, and those come in any order, among others that say neither.
fn spelled(edit rng: random.Rng, kind: u8, path: Str, body: Str = "", link: Str = "") -> List<u8> {
  var extensions = List<List<u8>>(), own = List<Text>()
  for (gnu_kind, pax_key, value) in [(u8('L'), "path", path), (u8('K'), "linkpath", link)] {
    way = if value.is_empty() { 0 } else { rng.below(3) }
    if way == 1 { extensions.push(entry(gnu_kind, "@LongLink", "{value}\0")) }
    if way == 2 {
      extensions.push(entry('x', "pax", pax_record(pax_key, value)))
    }

    own.push(if way == 0 { value } else { "cut" })
  }

  for other in "xg".bytes {
    if rng.below(3) == 0 {
      extensions.push(entry(other, "pax", pax_record("mtime", "1.5")))
    }
  }

  rng.shuffle(edit extensions)
  extensions.flat_map(bytes => bytes) + entry(kind, own[0], body, link: own[1])
}

test "a folder arrives as it was packed, however its entries are written" (seed: u64) {
  var rng = random.new(seed), entries = List<List<u8>>(), packed = Map<Text, Text>()
  var specials = Set<Text>()  // the devices and pipes
  for at in 0..rng.below(20) {
    (path, text) = ("etc/{at}", "text {rng.below(3)}")
    target = "etc/{rng.below(at + 1)}"
    file_kind = "07\0"[rng.below(3)]
    match rng.below(6) {
      0 if specials.has(target) => entries.push(spelled(edit rng, '1', path, link: target))
      0 if packed.has(target) => {
        entries.push(spelled(edit rng, '1', path, link: target))
        packed[path] = packed[target]
      }
      1 => {
        entries.push(spelled(edit rng, '2', path, link: text))
        packed[path] = "symbolic link to {text}\n"
      }
      2 => {
        kind = if rng.below(2) == 0 { '5' } else { file_kind }
        entries.push(spelled(edit rng, kind, if at == 0 { "./" } else { "{path}/" }))
      }
      3 => {
        entries.push(spelled(edit rng, "346"[rng.below(3)], path))
        specials.add(path)
      }
      else => {
        entries.push(spelled(edit rng, file_kind, path, text))
        packed[path] = text
      }
    }
  }

  folder = Folder.from_tar(tar(entries))
  expect folder.files.map((path, digest) => "{path}: {folder.content(digest).utf8_lossy()}")
    == packed.map((path, content) => "{path}: {content}")
}
