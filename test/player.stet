// Helps the scripts to play the built program, PROGRAM, on a terminal of its own.
import exec
import net
import settings
import tasks
import extra/tui

// `screen` is a terminal emulator, on which the program's output is played.
pub type Player { pub child: exec.Child, terminal: net.ConnId, screen: tui.Pane }

// Starts a game whose home folder is the script's own, so that the real bookmark is left alone.
pub fn Player.new() -> Player {
  program = settings.program("PROGRAM") else panic("PROGRAM isn't set")
  options = exec.Start {
    input: :terminal,
    output: :terminal,
    error: :terminal,
    rows: 24,
    columns: 80,
    settings: [exec.EnvVar { name: "HOME", value: "." }],
    input_permit: exec.any_input(),
  }

  :started(child) = exec.start(program, options) else panic("it didn't start")
  terminal = Exec.stream(child, :input) else panic("it has no terminal")
  Player { child, terminal, screen: tui.Pane.new(80, 24, 0) }
}

// Types the keys, and waits for the screen to show `text`.
pub fn Player.press(edit self, keys: Str, text: Str) {
  @terminal.add(keys.bytes)
  while not @screen.frame(0).text().contains(text) {
    output = tasks.limit_waits(10s, () => @terminal.next()) catch _ { none }
    _ = @screen.push(output else panic("it didn't show {text}, but {@screen.frame(0).text()}"))
  }
}

// Types the keys, and waits for the program to end with this status.
pub fn Player.end(self, keys: Str, status: Int) {
  if not keys.is_empty() { @terminal.add(keys.bytes) }

  // Read to the end, since it can't end while the terminal's buffer is full.
  while tasks.limit_waits(10s, () => @terminal.next()) is not none {}
  if not (exec.wait_for_end(@child) is :exited(code) and code == status) {
    panic("it didn't end with status {status}")
  }
}

// Closes the terminal, and waits for the program to end.
pub fn Player.hang_up(self) {
  Net.close(@terminal)
  _ = exec.wait_for_end(@child)
}
