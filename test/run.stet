// Plays the built program, PROGRAM, from its cover to its ending, on a terminal of its own.
import exec
import net
import settings
import tasks
import extra/tui

// Each page, and the keys that reach its goal.
const walkthrough: List<(Text, Text)> = [
  ("The Moat", "wwdwddssswwddddddssddd"),
  ("The Watchtower", "wwd ssssssdddddwwSSaaawwwwwwaa ssddddddddddd"),
  ("The Two Sentries", "sdd ddwsaa www ddWasa ssdddsdd ssdWWa wddddd"),
  ("The Torn Bridge", "wddddddddAAAAsaa dddddddddwwwaaaaaw sdddsddssaaaaaaaaa wddddawwwwwww"),
  ("The Tangled Orchard", "wwdd ssdd awwd aa sdWa ssdd awwa dssddds w s waaaWWa ssdddsd wwdddddsd"),
  ("The Three Herons", "wdwdddaas wdddddw wdwwads waDs ss waaawaa wdddddsss waaawwdddwdwdd"),
  (
    "The Crowded Harbor",
    "dd wwwddaasss ddddwwwwa waDssDddddWwwwa aaa sddsssaaawwDww ddd dsssWwwa sddd",
  ),
  (
    "The Paper Crane",
    "wwwwddswdddsss awwwwd dsds wasd dddWas wdsswa dsWWWwaasssa aWWaassssd wddddddsd",
  ),
]

// Plays the program's output on `screen`, which is a terminal emulator, until that shows `text`.
fn wait_for(terminal: net.Conn, edit screen: tui.Pane, text: Str) {
  while not screen.frame(0).text().contains(text) {
    output = tasks.limit_waits(10s, () => terminal.next()) catch _ { none }
    _ = screen.push(output else panic("it didn't show {text}, but {screen.frame(0).text()}"))
  }
}

fn main() {
  program = settings.program("PROGRAM") else panic("PROGRAM isn't set")
  options = exec.Start {
    input: :terminal,
    output: :terminal,
    rows: 24,
    columns: 80,
    settings: [exec.EnvVar { name: "HOME", value: "." }],  // The real bookmark is left alone.
    input_permit: exec.any_input(),
  }

  :started(child) = exec.start(program, options) else panic("it didn't start")
  terminal = Exec.stream(child, :input) else panic("it has no terminal")
  var screen = tui.Pane.new(80, 24, 0)
  wait_for(terminal, edit screen, "open the book")
  terminal.add(" ".bytes)
  for (title, keys) in walkthrough {
    wait_for(terminal, edit screen, title)

    // A hint searches the whole page, which is the most work that a key can ask for.
    terminal.add("h".bytes)
    wait_for(terminal, edit screen, "Hint: go to the stars")

    // A slip onto q costs nothing, and the hint is still there afterward.
    terminal.add("qqq".bytes)
    wait_for(terminal, edit screen, "Your place is kept.")
    terminal.add("w".bytes)
    wait_for(terminal, edit screen, "Hint: go to the stars")
    terminal.add("{keys} ".bytes)
  }

  wait_for(terminal, edit screen, "T H E   E N D")
  terminal.add("q".bytes)

  // Read to the end, since it can't end while the terminal's buffer is full.
  while tasks.limit_waits(10s, () => terminal.next()) is not none {}
  if not exec.wait_for_end(child) is :exited(0) { panic("it didn't end cleanly") }
}
