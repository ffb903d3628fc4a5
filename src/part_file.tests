import sim
import system { FakeDisk }
import tasks
import ./part { OutsideLength }

with Fs, Disk, FileInfo, FileControl = FakeDisk.new()

fn strip(outside: OutsideLength) -> Part { Part.new(outside, []) }

fn on_disk() -> Part? { PartFile.load("part.json").saved }

test "any part reads back exactly" (part: Part) {
  var file = PartFile.empty()
  file.save("part.json", part)
  expect on_disk() == part
}

test "of two members who edit one file at once, one is told that they weren't saved" {
  run_as_written()
  var first = PartFile.empty()
  first.save("part.json", strip(1))

  were_saved = tasks.map([strip(2), strip(3)], part => {
    var file = PartFile.load("part.json")
    _ = tasks.sleep(1s)
    file.save("part.json", part) catch ChangedElsewhere(_) { return false }
    true
  })

  expect were_saved.count(was_saved => was_saved) == 1
  expect on_disk() == if were_saved[0] { strip(2) } else { strip(3) }
}

test "a part that was refused is someone else's once they save it" {
  run_as_written()
  var theirs = PartFile.empty()
  theirs.save("part.json", strip(50))
  var mine = PartFile.load("part.json")
  theirs.save("part.json", strip(70))
  expect mine.save("part.json", strip(60)) fails ChangedElsewhere {}
  expect mine.save("part.json", strip(65)) fails ChangedElsewhere {}

  theirs.save("part.json", strip(60))
  expect mine.save("part.json", strip(65)) fails ChangedElsewhere {}
  expect on_disk() == strip(60)
}

test "a part that didn't fit on the disk is someone else's once they save it" {
  run_as_written()
  var theirs = PartFile.empty()
  theirs.save("part.json", strip(50))
  var mine = PartFile.load("part.json")
  room = replace(edit Fs.free_bytes, 0)
  expect mine.save("part.json", strip(60)) fails io.Error { reason: :full, .. }
  expect mine.save("part.json", strip(65)) fails io.Error { reason: :full, .. }

  Fs.free_bytes = room
  theirs.save("part.json", strip(60))
  expect mine.save("part.json", strip(65)) fails ChangedElsewhere {}
  expect on_disk() == strip(60)
}

type Member = Int where 0 <= it <= 2

// There are only a few, so that members often come up with the same part.
type Version = Int where 1 <= it <= 4

type Action = open | save(Version)

test "a member can replace the part that they last opened or saved, and no other" (
  steps: List<(Member, Action)>,
) {
  run_as_written()
  var files = List.filled(3, PartFile.empty()), last_seen: List<Part?> = [none, none, none]
  for (member, action) in steps {
    before = on_disk()
    :save(version) = action else {
      (files[member], last_seen[member]) = (PartFile.load("part.json"), before)
      continue
    }

    // A member who has changed nothing has nothing to save.
    part = strip(OutsideLength(version))
    if files[member].saved == part { continue }

    if before == last_seen[member] or before == part {
      files[member].save("part.json", part)
      expect on_disk() == part
      last_seen[member] = part
    } else {
      expect files[member].save("part.json", part) fails ChangedElsewhere {}
      expect on_disk() == before
    }
  }
}

test "a failed save isn't mistaken for someone else's, and doesn't damage the file" {
  var file = PartFile.empty()
  file.save("part.json", strip(1))
  simulate(() => file.save("part.json", strip(2)) catch _ {})
  expect on_disk() == strip(1) or on_disk() == strip(2)

  next = strip(each(1, 3))
  file.save("part.json", next)
  expect on_disk() == next
}

test "saving carries on after several failures in a row" {
  var file = PartFile.empty()
  file.save("part.json", strip(1))
  simulate(() => {
    for version in 2..=4 {
      file.save("part.json", strip(OutsideLength(version))) catch _ {}
    }
  })

  file.save("part.json", strip(5))
  expect on_disk() == strip(5)
}
