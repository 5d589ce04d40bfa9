// Helpers for the tests in this folder, which run whole games on a simulated machine. Its disk
// lasts from one game to the next. Each of the other files has one subject.
import file_changes
import io
import unix { SignalKind }
import extra/tui
import server/scenarios { HostProcess, becomes_true, start_command }
import ../main

pub fn on_machine(has_home: Bool = true, scene: fn()) {
  // The disk only starts with files, so this one is there to make the home folder exist.
  files: List<(Str, [u8])> = if has_home { [("home/placeholder", "".bytes)] } else { [] }
  settings: List<Str> = if has_home { ["HOME=home"] } else { [] }
  run_as_written()
  scenarios.run(main.main, autostart: false, settings: settings, files: files, scene)
}

// The bookmark of a game that names none.
pub const usual_file = "home/.popup-bookmark"

pub fn screen(game: HostProcess) -> Text {
  var pane = tui.Pane.new(80, 24, 0)
  _ = pane.push(game.terminal_output().bytes)
  pane.frame(0).text()
}

// Types the keys, and waits for the screen to show the text.
pub fn press(game: HostProcess, keys: Str, expected: Str) {
  game.type_text(keys)
  expect becomes_true(1s, () => screen(game).contains(expected))
}

// Starts a game, and waits for its screen to show the text.
pub fn started(arguments: Str, expected: Str) -> HostProcess {
  game = start_command(arguments, has_terminal: true)
  press(game, "", expected)
  game
}

// Expects a game not to start on this bookmark, and to give this reason.
pub fn expect_refused(file: Str, reason: Str) {
  result = scenarios.run_command(if file == usual_file { "" } else { "--bookmark {file}" })
  expect result.exit_code == 1
  expect result.stderr == "popup: can't use the bookmark {file}: {reason}\n"
}

pub fn quit(game: HostProcess) {
  game.type_text("qy")
  expect game.wait_for_exit(1s) == 0
}

// Ends the game by a signal, or else by these keys.
pub type Farewell = signal(SignalKind) | keys(Text)

// Each way to end the game, and the status that it then ends with.
pub const farewells: List<(Farewell, Int)> = [
  (:keys("qy"), 0),
  (:keys("\x03"), 130),
  (:signal(:hup), 129),
  (:signal(:int), 130),
  (:signal(:quit), 131),
  (:signal(:term), 143),
]

pub fn send(game: HostProcess, farewell: Farewell) {
  match farewell {
    :signal(kind) => game.signal(kind)
    :keys(keys) => game.type_text(keys)
  }
}

// A copy writes into the file that's there, and a move puts another in its place.
pub type Arrival = copied | moved

// Puts the contents in the file `mine`. Like cp and mv, this doesn't wait for the disk.
pub fn bring_in(contents: [u8], arrival: Arrival = :copied) {
  path: Path = if arrival is :copied { "mine" } else { "moving" }
  scenarios.main_host().run_function(() => {
    file_changes.create(path, durable: false).add(contents) catch e { panic("{e}") }
    if arrival is :moved {
      io.rename(path, "mine", durable: false) catch e { panic("{e}") }
    }
  })
}
