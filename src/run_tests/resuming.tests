// What the next run finds.
import server/scenarios { read_file_bytes, write_file }
import ../encoding
import ../screen_tests/window { worm_body }
import ./machine { on_machine, press, quit, screen, started, usual_file }
import /test/routes { to_crane }

test "the next run has the same page, and all that could be undone" with scenarios {
  on_machine(() => {
    first = started("--page 5", "Moves 0")
    press(first, "wwdd dd rq", "Your place is kept.")
    quit(first)

    second = started("", "open the book at page 5")
    press(second, " ", "Moves 0")
    press(second, "u", "Moves 8")
    expect screen(second).contains(each("Glue ●○", "Space: glue the flap"))
    quit(second)
    expect read_file_bytes(usual_file) is not none
  })
}

test "the next run has a hurry, and can undo it" with scenarios {
  on_machine(() => {
    first = started("--page 5", "Moves 0")
    press(first, "wwdd dd b", "Moves 33")
    expect screen(first).contains("Glue ●○")
    sides = screen(first).lines()[..20].join("\n")
    quit(first)

    second = started("", "open the book at page 5")
    press(second, " ", sides)
    press(second, "u", "Moves 8")
    expect screen(second).contains("Glue ●○") and screen(second).contains("Space: glue the flap")
    quit(second)
  })
}

test "the next run has the worm facing as it did, even after a refusal" with scenarios {
  on_machine(() => {
    first = started("--page 1", "Moves 0")
    press(first, "a", "You stop at the edge of the page.")
    quit(first)

    second = started("--page 1", "Moves 0")
    expect worm_body(screen(second)) == "▜▄▞"
    quit(second)
  })
}

test "after the ending, the next run starts at the first page" with scenarios {
  on_machine(() => {
    first = started("--page 8", "Moves 0")
    press(first, "{to_crane} ", "T H E   E N D")
    quit(first)

    second = started("", "open the book at page 1")
    press(second, "c", "79 *")
    quit(second)
  })
}

test "a bookmark from before there was a b can be played on" with scenarios {
  on_machine(() => {
    write_file(usual_file, encoding.old_file())
    game = started("", "open the book at page 5")
    press(game, "c", "22 *")
    press(game, " u", "Moves 8")
    expect screen(game).contains("Space: glue the flap")
    press(game, "b", "Moves 33")
    quit(game)
  })
}
