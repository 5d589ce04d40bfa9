// When a game won't start.
import server/scenarios { read_file_bytes, start_command, write_file }
import ./machine { expect_refused, on_machine, press, quit, started, usual_file }

test "--help names both options, and makes no bookmark" with scenarios {
  on_machine(() => {
    result = scenarios.run_command("--help")
    expect result.exit_code == 0 and result.stdout.contains(each("--page N", "--bookmark FILE"))
    expect read_file_bytes(usual_file) is none
  })
}

test "a --page that's no number is refused, and makes no bookmark" with scenarios {
  on_machine(() => {
    result = scenarios.run_command("--page two")
    expect result.exit_code == 2
    expect result.stderr == "popup: --page has to be an integer (see --help)\n"
    expect read_file_bytes(usual_file) is none
  })
}

test "a file that's no good is named with the reason, and left as it was" with scenarios {
  on_machine(() => {
    first = started("--page 5", "Moves 0")
    press(first, "wwdd dd r", "folds shut")
    quit(first)

    whole = read_file_bytes(usual_file) else panic("nothing was saved")
    cases: List<(List<u8>, Text)> = [
      (copy "hello".bytes, "it isn't a bookmark"),
      ([], "it's empty"),
      (copy whole[..whole.size / 2], "it's cut short or damaged"),
    ]

    for (contents, reason) in cases {
      write_file("mark", contents)
      expect_refused("mark", reason)
      expect read_file_bytes("mark") == contents
    }

    expect_refused("home", "it's a folder")
  })
}

test "a second game on a bookmark doesn't start, and the first plays on" with scenarios {
  on_machine(() => {
    first = started("--page 1", "Moves 0")
    press(first, "hcssqqqnc", "Hint: go to the stars")
    expect_refused(usual_file, "another game has it open")
    quit(started("--page 2 --bookmark other", "Moves 0"))
    press(first, "w", "Moves 1")
    quit(first)
    quit(started("--page 1", "Moves 1"))
  })
}

test "of games that start together on one bookmark, just one plays" with scenarios {
  is_new = each(true, false)
  on_machine(() => {
    if not is_new { quit(started("--page 1", "Moves 0")) }
    games = List.filled_by(3, _ => start_command("--page 1", has_terminal: true))
    scenarios.wait(2s)
    expect games.count(game => game.exit_code() == 1) == 2
    quit(games.first_where(game => game.exit_code() is none) else panic("none is playing"))
  })
}
