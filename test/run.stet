// Plays the built program, PROGRAM, from its cover to its ending, on a terminal of its own.
import ./player { Player }
import ./routes { moat_in_22, to_crane }

// Each page, and the keys that reach its goal in the fewest moves.
const walkthrough: List<(Text, Text)> = [
  ("The Moat", moat_in_22),
  ("The Watchtower", "wwd ssssssdddddwwSSaaawwwwwwaa ssddddddddddd"),
  ("The Two Sentries", "sdd ddwsaa www ddWasa ssdddsdd ssdWWa wddddd"),
  ("The Torn Bridge", "wddddddddAAAAsaa dddddddddwwwaaaaaw sdddsddssaaaaaaaaa wddddawwwwwww"),
  ("The Tangled Orchard", "wwdd ssdd awwd aa sdWa ssdd awwa dssddds w s waaaWWa ssdddsd wwdddddsd"),
  ("The Three Herons", "wdwdddaas wdddddw wdwwads waDs ss waaawaa wdddddsss waaawwdddwdwdd"),
  (
    "The Crowded Harbor",
    "dd wwwddaasss ddddwwwwa waDssDddddWwwwa aaa sddsssaaawwDww ddd dsssWwwa sddd",
  ),
  ("The Paper Crane", to_crane),
]

fn main() {
  var game = Player.new()
  game.press("", "open the book")
  for (title, keys) in walkthrough {
    game.press(" ", title)

    // A hint searches the whole page, which is the most work that a key can ask for.
    game.press("h", "Hint: go to the stars")

    // A slip onto q costs nothing, and the hint is still there afterward.
    game.press("qqq", "Your place is kept.")
    game.press("w", "Hint: go to the stars")
    game.press(keys, "You made it in {keys.size} moves. The fewest possible is {keys.size}.")
  }

  game.press(" ", "T H E   E N D")
  game.end("q", 0)
}
