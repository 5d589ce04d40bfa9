// Reads and saves the bookmark's file, and keeps other games off it.
//
// A game holds a shared lock on the file for as long as it runs, and won't take one that another
// has locked. A save puts a new file in the old one's place, so it locks that before giving it the
// name. There's no lock file, which would need access to the whole folder.
import file_changes { PendingFile, SaveOptions }
import file_details
import io
import system { Disk, OpenFile }
import tasks
import ./bookmark { Bookmark }
import ./encoding

// Two games that start at the same instant can each see the other's lock, so both try again.
const tries_to_open = 5
const max_ms_between_tries = 40

// Another game has the file, so this one can't open it.
pub data InUse {}

// The file has bytes that aren't this game's own, so a save leaves it alone.
pub data Foreign { path: Path }

// How far the game can rely on the disk to have its known bytes. A save goes from any of these to
// `replacing`, and then on down the list.
type Standing =
  // A rename is putting these bytes in their place. If it fails, they may have arrived all the
  // same, so both are the game's own until it finds these in the file, or starts another rename.
  | replacing(List<u8>)
  // They may read well, and still not outlast a power cut.
  | unconfirmed
  // They're on the disk while the file stays like this. A copy of it would need saving again.
  | durable(io.Stat)

pub type BookmarkFile {
  path: Path,
  // What this game last read from the file, or saved there.
  known: List<u8>? = none,
  standing: Standing = :unconfirmed,
  // The last file that had the game's own bytes, which is kept open for its lock.
  held: io.File? = none,
}
  // Until it has read or saved a file, the game holds none, and relies on nothing.
  claim if @known is none { @held is none and @standing is not :durable(_) }

fn lock(path: Path, handle: OpenFile) {
  match Disk.lock(handle, 0, 1, :shared) {
    :done | :failed(:unsupported) => {}  // The game can still be saved on a disk with no locks.
    :failed(reason) => fail io.error(path, reason)
  }
}

// Unlike OpenFile.sync, this lets the keys be read while it waits.
fn flush(path: Path, handle: OpenFile) {
  match Disk.sync_yielding(handle, true) {
    :done => {}
    :failed(reason) => fail io.error(path, reason)
    :canceled => fail io.error(path, :canceled)
    :timed_out | :malformed => fail io.error(path, :other)
  }
}

// Whether `path` still leads to this open file.
fn is_at(path: Path, file: io.File) -> Bool {
  found = io.stat(path) else return false
  found.is_same_file(file.stat())
}

// Opens and locks the file. Fails with :busy if another game has it.
fn hold(path: Path) -> io.File {
  file = file_details.open_regular_file(path)
  lock(path, file.handle)
  is_free = match Disk.is_locked(file.handle, 0, 1) {
    :unlocked | :failed(:unsupported) => true
    :locked => false
    :failed(reason) => fail io.error(path, reason)
  }

  // The other game lets go of a file once a save has replaced it.
  if not is_free or not is_at(path, file) { fail io.error(path, :busy) }
  file
}

// Returns the file and what it holds. Fails with InUse, an encoding.Flaw or an io.Error.
pub fn open(path: Path) -> (BookmarkFile, Bookmark) {
  for tries in 0..tries_to_open {
    if tries > 0 {
      _ = tasks.sleep(Duration.from_ms(Random.below(max_ms_between_tries)))
    }

    opened = open_once(path) catch io.Error { reason: :busy, .. } { continue }
    return opened else continue
  }

  fail InUse {}
}

// Returns none if the file was missing, but turned up before this game had made it.
fn open_once(path: Path) -> (BookmarkFile, Bookmark)? {
  file = hold(path) catch io.Error { reason: :missing | :not_folder, .. } { return create(path) }

  // A large file of some other kind is refused without reading it all.
  encoding.check_heading(file.read_exact(0, min(file.size(), encoding.heading.size)) else [])
  contents = file.read_all()
  bookmark = encoding.decode(contents)
  standing = Standing.durable(file.stat())
  (BookmarkFile { path, known: contents, standing, held: file }, bookmark)
}

// A new book is saved at once, so that there's a file to lock. It can be played even if that fails.
// Returns none if another game got there first.
fn create(path: Path) -> (BookmarkFile, Bookmark)? {
  var file = BookmarkFile { path }
  file.save(Bookmark.new()) catch e {
    if e is Foreign(_) | io.Error { reason: :exists | :busy, .. } { return none }
  }

  (file, Bookmark.new())
}

fn has_contents(file: io.File, contents: [u8]) -> Bool {
  file.size() == contents.size and file.read_all() == contents
}

// Which of the game's own bytes a file has.
type Version = known | replacement

// Only reads the file. Fails with Foreign if it has any other bytes, since a save would lose them.
fn BookmarkFile.version_in(self, file: io.File) -> Version {
  if @standing is :replacing(contents) and has_contents(file, contents) { return :replacement }
  if @known is some(contents) and has_contents(file, contents) { return :known }
  fail Foreign { path: @path }
}

// Records that the rename has put its bytes in the file.
fn BookmarkFile.settle_rename(edit self) {
  if replace(edit @standing, :unconfirmed) is :replacing(contents) { @known = contents }
}

// Looks at what the path leads to now, and never changes it. Returns none if it's missing. Fails
// unless it has this game's own bytes, and no other game has it. If so, this game now holds it.
fn BookmarkFile.look(edit self) -> io.Stat? {
  found = try io.stat(@path)

  // Even the file that's held has to be read, since a lock doesn't stop others from writing to it.
  is_held = @held is some(held) and is_at(@path, held)
  file = if is_held { file_details.open_regular_file(@path) } else { hold(@path) }
  if @version_in(file) is :replacement { @settle_rename() }
  if not is_held { @held = file }
  found
}

// Once this returns, the bookmark is on the disk. If it fails or is cut off, the file is still
// whole. Fails with Foreign or an io.Error.
pub fn BookmarkFile.save(edit self, bookmark: Bookmark) {
  // The file is only replaced once its successor is on the disk, and if it has been checked since
  // the last flush, which can take long.
  claim before Disk.publish(_, _, _) {
    Disk.sync_yielding returned :done
      and Disk.sync never called
      and after Disk.sync_yielding(_, _) returned _ { BookmarkFile.look returned _ }
  }

  contents = encoding.encode(bookmark)

  // The first look says whether there's a file to replace, and whether that needs doing.
  found = @look()
  if found is some(stat) and @standing == :durable(stat) and @known == contents { return }

  target = file_details.resolve_link(@path)
  options = SaveOptions { overwrite: if found is none { :nothing } else { :writable } }
  file_details.with_parent(target, (folder, name) => @replace_file(folder, name, options, contents))
  @make_durable(target)
}

// Writes a draft beside the file, and renames it over that. If a step fails, the draft is dropped.
fn BookmarkFile.replace_file(
  edit self,
  folder: io.Folder,
  name: Str,
  options: SaveOptions,
  contents: [u8],
) {
  file_changes.with_uncommitted_file_in(folder, name, options, draft => {
    @write_draft(draft, contents)
    @take_last_look(folder, name)
    @rename_into_place(draft, contents)
  })
}

fn BookmarkFile.write_draft(self, draft: PendingFile, contents: [u8]) {
  lock(@path, draft.file)
  draft.file.write_at(0, contents) catch reason { fail io.error(@path, reason) }
  flush(@path, draft.file)
}

// Fails if another file has arrived during the draft's flush, or even while this one is being read.
fn BookmarkFile.take_last_look(edit self, folder: io.Folder, name: Str) {
  found = @look()
  if folder.stat(name) is some(now) and now != found { fail Foreign { path: @path } }
}

// This is the only step that changes what the path leads to.
fn BookmarkFile.rename_into_place(edit self, draft: PendingFile, contents: [u8]) {
  @standing = :replacing(contents)
  draft.commit_unsynced()
  @settle_rename()

  // The draft's lock is about to end, so another takes over from it.
  file = io.open(@path)
  lock(@path, file.handle)
  @held = file
}

// Flushes the rename. The place isn't kept if the file was replaced or removed meanwhile.
fn BookmarkFile.make_durable(edit self, target: Path) {
  io.sync_parent(target)
  @standing = :durable(@look() else fail io.error(@path, :missing))
}
