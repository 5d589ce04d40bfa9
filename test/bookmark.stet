// Tries the built program's bookmark on a real disk. It times starting and undoing with 20,000
// moves and then 10,000 hurries to undo. It also checks that a second game is kept out, and that a
// closed terminal, SIGTERM and a kill lose nothing.
import exec
import tasks
import ./player { Player }

// Runs `work`, which has to take less than `limit`.
fn timed<E>(what: Str, limit: Duration, work: fn() fails E) {
  start = Clock.monotonic()
  work()
  taken = Clock.monotonic() - start
  if taken > limit { panic("{what} took {taken}") }
}

// Starts a game, which has to open quickly at this count.
fn resumed(moves: Int) -> Player {
  var game = Player.new()
  timed("starting", 1s, () => game.press(" ", "Moves {moves} "))
  game
}

// Page 6 has the most dead ends to look through, for each hurry and again as the game starts.
// `first_page_moves` is the count that the bookmark was left at, on page 1.
fn hurry_often(first_page_moves: Int) {
  var game = resumed(first_page_moves)
  game.press("csssss ", "Page 6 of 8")
  for round in 1..=100 { game.press("db".repeat(100), "Moves {2600 * round} ") }
  game.end("qy", 0)

  game = resumed(260_000)
  timed("twenty undos and hurries", 2s, () => {
    for _ in 0..10 {
      game.press("u", "Moves 259975 ")
      game.press("b", "Moves 260000 ")
    }
  })

  game.end("qy", 0)
}

fn main() {
  var game = resumed(0)
  for round in 1..=100 {
    game.press("da".repeat(100), "Moves {200 * round} ")

    // The first game is saving nearly all the time, and each save replaces the file.
    if round % 10 == 0 {
      var second = Player.new()
      game.press("du".repeat(100) + "?", "How a pop-up page works")
      second.press("", "another game has it open")
      second.end("", 1)
      game.press(" ", "Moves {200 * round} ")
    }
  }

  game.end("qy", 0)
  game = resumed(20_000)
  timed("twenty undos", 2s, () => {
    for undone in 1..=20 { game.press("u", "Moves {20_000 - undone} ") }
  })

  game.hang_up()
  game = resumed(19_980)
  game.press("u", "Moves 19979 ")
  timed("ending at SIGTERM", 1s, () => { _ = exec.stop(game.child, :term, 10s) })
  game = resumed(19_979)
  game.press("u", "Moves 19978 ")
  _ = tasks.sleep(1s)
  _ = exec.stop(game.child, :kill, 10s)
  resumed(19_978).end("\x03", 130)
  hurry_often(19_978)
}
