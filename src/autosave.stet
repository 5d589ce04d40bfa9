// Saves the bookmark in a task of its own, so that no key has to wait for the disk.
import tasks
import ./bookmark { Bookmark }
import ./storage { Storage }

const retry_interval = 500ms

// Wakes the saving task when there's a bookmark to save, and the screen when that's been tried.
pub const changes = tasks.Notify.new()

// `failed` lasts until a save works, even while the next is under way.
pub type Saving = done | under_way | failed

pub shared port Saves = Outbox { offer, has_new, start, finish, status }

pub type Outbox {
  latest: Bookmark,
  // Whether `latest` has arrived since the last save began.
  is_new: Bool = true,
  last_save: Saving = :done,
}

pub fn Outbox.new(take bookmark: Bookmark) -> Outbox { Outbox { latest: bookmark } }

pub fn Outbox.offer(edit self, take bookmark: Bookmark) {
  (@latest, @is_new) = (bookmark, true)
  changes.wake_all()
}

pub fn Outbox.has_new(self) -> Bool { @is_new }

// Returns the bookmark to save.
pub fn Outbox.start(edit self) -> Bookmark {
  @is_new = false
  if @last_save is :done { @last_save = :under_way }
  @latest
}

pub fn Outbox.finish(edit self, has_worked: Bool) {
  @last_save = if has_worked { :done } else { :failed }
  changes.wake_all()
}

pub fn Outbox.status(self) -> Saving {
  if @last_save is :done and @is_new { :under_way } else { @last_save }
}

// Saves the latest bookmark, even after a signal. Only main's `time_to_stop` limits how long that
// takes, whereas `as_cleanup` would give up after 5 s.
pub fn save_latest(edit store: Storage) {
  bookmark = Saves.start()
  tasks.uncanceled(forever, () => store.save(bookmark)) catch e {
    Saves.finish(false)
    fail e
  }

  Saves.finish(true)
}

// Saves whatever is offered, until it's canceled. Offers that come during a save are saved as one.
pub fn keep_saving(edit store: Storage) {
  while not tasks.is_canceled() {
    save_latest(edit store) catch _ {}  // The page shows that it isn't saved.
    limit = if Saves.status() is :failed { retry_interval } else { forever }
    _ = changes.wait_until(limit, () => Saves.has_new())
  }
}

// Waits for what has been offered to be saved, or to fail.
pub fn wait_for_save(limit: Duration) {
  _ = changes.wait_until(limit, () => Saves.status() is not :under_way)
}
