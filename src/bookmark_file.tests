import system { FakeDisk }
import ./book { PageNumber }
import ./encoding { Flaw, decode, encode }

with Fs, Disk, FileInfo, FileControl = FakeDisk.new()

fn open_at(page_number: PageNumber) -> Bookmark {
  var mark = Bookmark.new()
  mark.turn_to(page_number)
  mark
}

fn saved_in(path: Path) -> Bookmark { decode(io.read(path)) }

test "a missing file is a new book, and what's saved is there the next time" {
  var (file, mark) = open("mark")
  expect mark == Bookmark.new()
  file.save(open_at(5))
  _ = take file
  expect open("mark").1 == open_at(5) and Fs.files.keys() == ["mark"]
}

test "a file that's refused is left as it was" {
  (contents, flaw): (List<u8>, Flaw) = each(
    ([], Flaw.empty),
    (copy "hello".bytes, Flaw.not_a_bookmark),
    (copy encode(open_at(5))[..30], Flaw.damaged),
  )

  io.save("mark", contents)
  expect open("mark") fails Flaw(found) and found == flaw
  expect io.read("mark") == contents
}

test "a file that can't be read isn't taken for a new book" {
  io.save("mark", encode(open_at(5)))
  Fs.denied = ["mark"]
  expect open("mark") fails io.Error { reason: :denied, .. }
}

test "a second game is kept out, before and after a save, and under another name" {
  var (file, _) = open("mark")
  file_details.make_symlink("mark", "link")
  for page_number in 1..=each(1, 3) { file.save(open_at(page_number)) }
  expect open(each("mark", "link")) fails InUse {}
  file.save(open_at(8))
  expect saved_in("mark") == open_at(8)
}

test "saving works again once there's a folder, or room" {
  var (file, _) = open("folder/mark")
  expect file.save(open_at(2)) fails io.Error { reason: :missing, .. }
  io.make_folders("folder")
  file.save(open_at(3))
  Fs.free_bytes = 0
  expect file.save(open_at(4)) fails io.Error { reason: :full, .. }
  expect saved_in("folder/mark") == open_at(3)
  Fs.free_bytes = 1 << 20
  file.save(open_at(4))
  expect saved_in("folder/mark") == open_at(4)
}

test "a file that's removed, or swapped for a copy, is saved again and kept" {
  var (file, _) = open("mark")
  file.save(open_at(2))
  if each(true, false) { io.remove("mark") } else { io.save("mark", io.read("mark")) }
  file.save(open_at(2))
  expect saved_in("mark") == open_at(2)
  expect open("mark") fails InUse {}
}

test "a bookmark that turns up later is never saved over" {
  if each(true, false) { io.make_folders("folder") }
  var (file, _) = open("folder/mark")
  io.make_folders("folder")
  io.save("folder/mark", encode(open_at(7)))
  expect file.save(open_at(2)) fails Foreign { .. }
  expect open("folder/mark").1 == open_at(7)
}

test "whichever step of a save fails, the next save works and lasts" {
  io.save("mark", encode(open_at(1)))
  Fs.failing_changes = [each(0..16)]
  var (file, _) = open("mark")
  file.save(open_at(2)) catch _ {}
  Fs.failing_changes = []
  file.save(open_at(2))
  expect open("mark") fails InUse {}
  Disk.restart(each(0..4))
  expect saved_in("mark") == open_at(2)
}

test "a power cut at any step of a save leaves the old bookmark or the new" {
  var (file, _) = open("mark")
  file.save(open_at(2))
  Disk.power_loss_after = each(0..10)
  var has_saved = true
  file.save(open_at(3)) catch _ { has_saved = false }
  Disk.restart(each(0..10))
  (_, found) = open("mark")
  expect found == open_at(3) or (found == open_at(2) and not has_saved)
}

test "a link is saved through, even if what it leads to is missing at first" {
  file_details.make_symlink("mark", "link")
  var (file, _) = open("link")
  file.save(open_at(2))
  file.save(open_at(3))
  expect saved_in("mark") == open_at(3)
}

// What someone else may put in the file. `earlier` goes back by that many of the game's saves.
type Contents = empty | text | other_book | same_size | earlier(u8)

type Step =
  | save(PageNumber)
  | save_on_failing_disk(PageNumber)
  | copy_in(Contents)
  | move_in(Contents)
  | remove

fn Contents.bytes(self, saved: [List<u8>]) -> List<u8> {
  match self {
    :empty => []
    :text => copy "my notes".bytes
    :other_book => encoding.old_file()
    :same_size => saved[saved.size - 1].reversed()
    :earlier(saves) => saved[saved.size - 1 - saves % 3 % saved.size]
  }
}

test "a save works just if the file is missing, or as last read or saved" (steps: List<Step>) {
  run_as_written()
  var saved: List<List<u8>> = [encode(Bookmark.new())]
  if each(true, false) { io.save("mark", saved[0]) }
  var (file, _) = open("mark")
  for step in steps {
    before = Fs.files.get("mark").map(contents => copy contents)
    match step {
      :copy_in(contents) => file_changes.create("mark").add(contents.bytes(saved))
      :move_in(contents) => io.save("mark", contents.bytes(saved))
      :remove => io.remove("mark")
      :save(number) if before is none or before == saved.last() => {
        file.save(open_at(number))
        saved.push(encode(open_at(number)))
        expect io.read("mark") == saved.last()
      }
      :save(number) => {
        expect file.save(open_at(number)) fails Foreign { .. }
        expect Fs.files.get("mark") == before
      }
      :save_on_failing_disk(number) => {
        Fs.failing_syncs = 1
        file.save(open_at(number)) catch _ {}
        Fs.failing_syncs = 0
        expect Fs.files.get("mark") == before
      }
    }
  }
}
