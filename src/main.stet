// popup
//
// Between the Pop-Up Pages: a puzzle that's played on both sides of a pop-up book's pages.
import cli
import io
import screen_io { ScreenIo }
import tasks
import terminal
import extra/term_ui as ui
import ./autosave { Outbox, Saves }
import ./book { PageNumber }
import ./game { Game }
import ./storage { Storage }
import ./view

// Helps a bookworm through a damaged pop-up book.
data Options {
  page: PageNumber?,    // open the book at page N
  bookmark: cli.File?,  // keep your place in FILE, and not in ~/.popup-bookmark
}

Options is cli.Cli { bookmark as "--bookmark FILE" }

// How long the program has to save and finish after a signal such as SIGTERM.
const time_to_stop = 30s

// How long the question waits for a save, so that it can usually say at once how that went.
const time_to_settle = 100ms

// Runs the view until it ends, and offers the bookmark to be saved after each key.
fn run_view(take game: Game) -> ui.Ending {
  ui.run(
    edit game,
    ui.Options { uses_mouse: false, redraw_on: autosave.changes },
    (edit draft, edit provider) => with ui.View = edit provider {
      if view.show(edit draft, Saves.status()) {
        Saves.offer(draft.bookmark)
        if draft.is_asking_to_quit { autosave.wait_for_save(time_to_settle) }
      }
    },
  )
}

// Takes over the terminal, runs the game and saves it, and then puts the terminal back.
fn run_on_screen(game: Game, edit store: Storage) -> ui.Ending {
  (ending, received) = terminal.full_screen(time_to_stop, screen => {
    with Saves = Outbox.new(game.bookmark) {
      (_, ended) = tasks.race(
        () => autosave.keep_saving(edit store),
        () => with ScreenIo = screen.io() { run_view(game) },
      )

      autosave.save_latest(edit store) catch e { Log.line("popup: {e.words}") }
      ended
    }
  })

  // If a signal stopped the program, it exits by that signal once main has returned.
  if received is some(signal) { Signals.exit_with_signal(signal) }
  ending
}

pub fn main() -> u8 {
  options = cli.read<Options>("popup") catch e { return cli.report(e) }
  var (store, bookmark) = storage.open(options.bookmark?.path()) catch e {
    return io.report(1, "popup: {e.words}")
  }

  var game = Game.at_cover(bookmark)
  if options.page is some(number) { game.turn_to(number) }
  ending = run_on_screen(game, edit store) catch e {
    return io.report(1, "popup: can't use the terminal: {e}")
  }

  match ending {
    :quit => 0
    :interrupted => 130  // as a shell reports Ctrl-C
  }
}
