// Chooses where the bookmark is kept, and has the words for all that can go wrong with that.
import io
import settings
import ./bookmark { Bookmark }
import ./bookmark_file { BookmarkFile, Foreign, InUse }
import ./encoding { Flaw }

// With no home folder, and no other file named, the game can be played but every save fails.
pub type Storage = file(BookmarkFile) | no_home

// Why the bookmark couldn't be opened or saved, in words for the player.
pub data Trouble { words: LogLine }

// Opens the file that the player named, or else the one in the home folder. Fails with a Trouble.
pub fn open(named: Path?) -> (Storage, Bookmark) {
  path = named else home_file() else return (:no_home, Bookmark.new())
  (file, bookmark) = bookmark_file.open(path) catch e {
    reason: LogLine = match e {
      Flaw(flaw) => flaw.message
      InUse(_) => "another game has it open"
      io.Error(error) => "{error.reason}"
    }

    fail Trouble { words: "can't use the bookmark {path.display()}: {reason}" }
  }

  (:file(file), bookmark)
}

fn home_file() -> Path? {
  settings.path("HOME/.popup-bookmark") catch _ { none }
}

// Once this returns, the bookmark is on the disk. Fails with a Trouble.
pub fn Storage.save(edit self, bookmark: Bookmark) {
  match edit self {
    :no_home => fail not_saved("there's no home folder, so name a file with --bookmark FILE")
    :file(file) => file.save(bookmark) catch e {
      fail not_saved(match e {
        Foreign(foreign) => "{io.error(foreign.path, :exists)}"
        io.Error(error) => "{error}"
      })
    }
  }
}

fn not_saved(reason: LogLine) -> Trouble { Trouble { words: "not saved: {reason}" } }
