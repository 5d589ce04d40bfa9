// Copying or moving a file over the bookmark, or removing it, during play.
import sim
import server/scenarios { becomes_true, read_file_bytes }
import ./machine { Arrival, bring_in, on_machine, press, quit, screen, started, usual_file }
import /test/routes { moat_in_22 }

// Returns a bookmark that has the first page's star, which is also left in the file `other`.
fn make_other() -> List<u8> {
  game = started("--page 1 --bookmark other", "Moves 0")
  press(game, "{moat_in_22} ", "Page 2 of 8")
  quit(game)
  read_file_bytes("other") else panic("nothing was saved")
}

test "a bookmark that's copied in during play is left alone, with warnings" with scenarios {
  on_machine(() => {
    other = make_other()
    first = started("--page 1 --bookmark mine", "Moves 0")
    bring_in(other)
    press(first, "d", "Not saved")
    press(first, "q", "Nothing is saved.")
    expect screen(first).contains("Start with --page 1 to get back here.")
    quit(first)
    expect first.stderr().starts_with("popup: not saved: ") and read_file_bytes("mine") == other

    second = started("--bookmark mine", "open the book")
    press(second, "c", "22 *")
    quit(second)
  })
}

test "Ctrl-C on the cover leaves alone a bookmark that was copied in" with scenarios {
  on_machine(() => {
    other = make_other()
    game = started("--bookmark mine", "open the book")
    bring_in(other)
    game.type_text("\x03")
    expect game.wait_for_exit(1s) == 130 and read_file_bytes("mine") == other
  })
}

test "a text or an emptied file is left alone, and saving goes on once it's gone" with scenarios {
  on_machine(() => {
    game = started("--page 1 --bookmark mine", "Moves 0")
    bring_in("my notes\n")
    press(game, "d", "Not saved")
    expect scenarios.read_file("mine") == "my notes\n"
    bring_in("")
    press(game, "a", "Moves 2")
    scenarios.wait(2s)
    expect screen(game).contains("Not saved") and scenarios.read_file("mine") == ""
    scenarios.remove_file("mine")
    expect becomes_true(1s, () => not screen(game).contains("Not saved"))
    quit(game)
    quit(started("--page 1 --bookmark mine", "Moves 2"))
  })
}

test "saving goes on after what was last saved is copied back" with scenarios {
  on_machine(() => {
    game = started("--page 1 --bookmark mine", "Moves 0")
    press(game, "d", "Moves 1")
    scenarios.wait(1s)
    bring_in(read_file_bytes("mine") else panic("nothing was saved"))
    press(game, "aq", "Your place is kept.")
    quit(game)
    expect game.stderr() == ""
    quit(started("--page 1 --bookmark mine", "Moves 2"))
  })
}

test "the question puts back a bookmark that was removed during play" with scenarios {
  on_machine(() => {
    first = started("--page 1", "Moves 0")
    press(first, "w", "Moves 1")
    scenarios.wait(1s)
    scenarios.remove_file(usual_file)
    press(first, "q", "Your place is kept.")
    scenarios.power_loss()
    quit(started("--page 1", "Moves 1"))
  })
}

test "a bookmark that arrives while a save waits for the disk is left alone" with scenarios {
  arrival = each(Arrival.all)
  on_machine(() => {
    other = make_other()
    game = started("--page 1 --bookmark mine", "Moves 0")
    scenarios.set_disk_fault(:slow(1s))
    game.type_text("d")
    scenarios.wait(300ms)
    bring_in(other, arrival)
    expect becomes_true(3s, () => screen(game).contains("Not saved"))
    quit(game)
    expect read_file_bytes("mine") == other
  })
}

test "a file can only be saved over in an instant that has no wait for the disk" with scenarios {
  set_time_limit(120s)
  (arrival, is_missing, operation) = (each(Arrival.all), each(false, true), each(1..=70))
  on_machine(() => {
    game = started("--page 1 --bookmark mine", "Moves 0")
    if is_missing { scenarios.remove_file("mine") }
    scenarios.set_disk_fault(:slow(1s), optional: true)  // An early file stops the save at once.
    (_, has_outlasted_instant) = sim.pause_at_file_operation(
      operation,
      1ms,
      () => {
        game.type_text("d")
        scenarios.wait(3s)
      },
      _ => {
        bring_in("my notes", arrival)
        scenarios.wait(10ms)
        scenarios.read_file("mine") == "my notes"
      },
    )

    if operation == 70 { expect has_outlasted_instant is none }  // So no operation was left out.
    quit(game)
    if has_outlasted_instant == true {
      expect scenarios.read_file("mine") == "my notes"
      expect game.stderr().starts_with("popup: not saved: ")
    }
  })
}
