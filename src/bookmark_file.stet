// Reads and saves the bookmark's file, and keeps other games off it.
//
// A game holds a shared lock on the file for as long as it runs, and won't take one that another
// has locked. A save puts a new file in the old one's place, so it locks that before giving it the
// name. There's no lock file, which would need access to the whole folder.
import file_changes { SaveOptions }
import file_details
import io
import system { Disk, OpenFile }
import tasks
import ./bookmark { Bookmark }
import ./encoding

// Two games that start at the same instant can each see the other's lock, so both try again.
const tries_to_open = 5
const max_ms_between_tries = 40

pub type BookmarkFile {
  path: Path,
  // The file that was last read or saved, which is kept open for its lock.
  held: io.File? = none,
  // What this game last found in the file, or tried to put there.
  known: List<u8>? = none,
  // After a failed save, the file may read well and still not be on the disk.
  is_durable: Bool = true,
}

fn lock(path: Path, handle: OpenFile) {
  match Disk.lock(handle, 0, 1, :shared) {
    :done | :failed(:unsupported) => {}  // The game can still be saved on a disk with no locks.
    :failed(reason) => fail io.error(path, reason)
  }
}

// Whether `path` still leads to this open file.
fn is_at(path: Path, file: io.File) -> Bool {
  found = io.stat(path) else return false
  found.is_same_file(file.stat())
}

// Opens and locks the file. Fails with :busy if another game has it.
fn hold(path: Path) -> io.File {
  file = file_details.open_regular_file(path)
  lock(path, file.handle)
  is_free = match Disk.is_locked(file.handle, 0, 1) {
    :unlocked | :failed(:unsupported) => true
    :locked => false
    :failed(reason) => fail io.error(path, reason)
  }

  // The other game lets go of a file once a save has replaced it.
  if not is_free or not is_at(path, file) { fail io.error(path, :busy) }
  file
}

// Returns the file and what it holds. Fails with an encoding.Flaw or an io.Error, whose reason is
// :busy if another game has the file.
pub fn open(path: Path) -> (BookmarkFile, Bookmark) {
  for _ in 1..tries_to_open {
    return open_once(path) catch io.Error { reason: :busy, .. } {
      _ = tasks.sleep(Duration.from_ms(Random.below(max_ms_between_tries)))
      continue
    }
  }

  open_once(path)
}

fn open_once(path: Path) -> (BookmarkFile, Bookmark) {
  file = hold(path) catch io.Error { reason: :missing | :not_folder, .. } { return create(path) }

  // A large file of some other kind is refused without reading it all.
  encoding.check_heading(file.read_exact(0, min(file.size(), encoding.heading.size)) else [])
  contents = file.read_all()
  bookmark = encoding.decode(contents)
  (BookmarkFile { path, held: file, known: contents }, bookmark)
}

// A new book is saved at once, so that there's a file to lock. It can be played even if that fails,
// unless another game got there first.
fn create(path: Path) -> (BookmarkFile, Bookmark) {
  var file = BookmarkFile { path }
  file.save(Bookmark.new()) catch e {
    if e.reason is :exists | :busy { fail io.error(path, :busy) }
  }

  (file, Bookmark.new())
}

// Returns what the file holds now, or none if it's missing. Fails with :exists if the name has gone
// to some other file, since saving over that would lose it.
fn BookmarkFile.reclaim(edit self) -> List<u8>? {
  if io.stat(@path) is none { return none }
  if @held is some(file) and is_at(@path, file) { return file.read_all() }

  // It may be a copy, or be left from a save that failed halfway.
  file = hold(@path)
  known = @known else fail io.error(@path, :exists)
  if file.size() != known.size or file.read_all() != known { fail io.error(@path, :exists) }
  (@held, @is_durable) = (file, false)
  @known
}

// Once this returns, the bookmark is on the disk. If it fails or is cut off, the file is still
// whole.
pub fn BookmarkFile.save(edit self, bookmark: Bookmark) {
  contents = encoding.encode(bookmark)
  found = @reclaim()
  if found == contents and @is_durable { return }

  path = copy @path
  options = SaveOptions { overwrite: if found is none { :nothing } else { :writable } }
  file_details.with_parent(file_details.resolve_link(path), (folder, name) => {
    file_changes.with_uncommitted_file_in(folder, name, options, draft => {
      lock(path, draft.file)
      draft.file.write_at(0, contents) catch reason { fail io.error(path, reason) }
      (@known, @is_durable) = (contents, false)
      draft.commit()

      // The draft's lock ends with this closure, so another takes over from it.
      file = io.open(path)
      lock(path, file.handle)
      (@held, @is_durable) = (file, true)
    })
  })
}
