// These tests run whole games on a simulated machine, whose disk lasts from one to the next.
import sim
import unix { SignalKind }
import server/scenarios { becomes_true, read_file_bytes, write_file }
import ./run_tests/machine {
  Arrival, bring_in, expect_refused, farewells, on_machine, press, quit, screen, send, started,
  usual_file,
}
import /test/routes { moat_in_22 }

test "Ctrl-C and signals lose nothing" with scenarios {
  how: SignalKind? = each(none, :term, :hup)
  on_machine(() => {
    first = started("--page 2 --bookmark mark", "Moves 0")
    press(first, "cs sdd ", "Moves 4")
    if how is some(signal) { first.signal(signal) } else { first.type_text("\x03") }
    expect first.wait_for_exit(1s) is not none

    second = started("--page 3 --bookmark mark", "Moves 4")
    expect screen(second).contains("BACK: you are here") and read_file_bytes(usual_file) is none
    quit(second)
  })
}

test "keys that arrive together with Ctrl-C are kept" with scenarios {
  on_machine(() => {
    first = started("--page 1", "Moves 0")
    first.type_text("wwx\x03")
    expect first.wait_for_exit(1s) == 130
    quit(started("--page 1", "Moves 2"))
  })
}

test "a kill or a power cut loses nothing that's a second old" with scenarios {
  is_power_cut = each(false, true)
  on_machine(() => {
    first = started("--page 2", "Moves 0")
    press(first, "cs sdd ", "Moves 4")
    scenarios.wait(1s)
    if is_power_cut { scenarios.power_loss() } else { first.signal(:kill) }
    expect first.wait_for_exit(1s) is not none

    second = started("--page 3", "Moves 4")
    expect screen(second).contains("BACK: you are here")
    quit(second)
  })
}

test "the page says Not saved until the bookmark's folder is made" with scenarios {
  on_machine(() => {
    first = started("--page 2 --bookmark folder/mark", "Not saved")
    press(first, "w", "Moves 1")
    expect screen(first).contains("Not saved")
    press(first, "q", "Nothing is saved.")
    expect screen(first).contains("--page 2")
    press(first, "n", "Not saved")
    write_file("folder/other", "")
    first.type_text("w")
    expect becomes_true(1s, () => not screen(first).contains("Not saved"))
    expect_refused("--bookmark folder/mark", "another game has it open")
    quit(first)
    quit(started("--page 2 --bookmark folder/mark", "Moves 2"))
  })
}

test "a save that fails is tried again, with no key pressed" with scenarios {
  fault: scenarios.DiskFault = each(:full, :error)
  on_machine(() => {
    first = started("--page 1", "Moves 0")
    scenarios.set_disk_fault(fault)
    press(first, "w", "Not saved")
    scenarios.set_disk_fault(:ok)
    expect becomes_true(1s, () => not screen(first).contains("Not saved"))
    scenarios.power_loss()
    quit(started("--page 1", "Moves 1"))
  })
}

test "with no home folder, the game can still be played" with scenarios {
  on_machine(has_home: false, () => {
    game = started("--page 1", "Not saved")
    press(game, "w", "Moves 1")
    expect screen(game).contains("Not saved")
    press(game, "q", "Nothing is saved.")
    quit(game)
  })
}

test "the question never says that a move is kept if saving it fails" with scenarios {
  on_machine(() => {
    game = started("--page 1", "Moves 0")
    scenarios.set_disk_fault(:full)
    press(game, "wq", "Nothing is saved.")
    expect not game.terminal_output().contains("kept")
    quit(game)
    expect game.stderr().contains("popup: not saved: ")
  })
}

test "once the question says that the place is kept, a power cut loses nothing" with scenarios {
  delay = each(10ms, 200ms)
  on_machine(() => {
    first = started("--page 1", "Moves 0")
    scenarios.set_disk_fault(:slow(delay))
    press(first, "wwq", "Your place is kept.")
    scenarios.power_loss()
    scenarios.set_disk_fault(:ok)
    quit(started("--page 1", "Moves 2"))
  })
}

test "the question puts back a bookmark that was removed during play" with scenarios {
  on_machine(() => {
    first = started("--page 1", "Moves 0")
    press(first, "w", "Moves 1")
    scenarios.wait(1s)
    scenarios.remove_file(usual_file)
    press(first, "q", "Your place is kept.")
    scenarios.power_loss()
    quit(started("--page 1", "Moves 1"))
  })
}

// Returns a bookmark that has the first page's star, which is also left in the file `other`.
fn make_other() -> List<u8> {
  game = started("--page 1 --bookmark other", "Moves 0")
  press(game, "{moat_in_22} ", "Page 2 of 8")
  quit(game)
  read_file_bytes("other") else panic("nothing was saved")
}

test "a bookmark that's copied in during play is left alone, with warnings" with scenarios {
  on_machine(() => {
    other = make_other()
    first = started("--page 1 --bookmark mine", "Moves 0")
    bring_in(other)
    press(first, "d", "Not saved")
    press(first, "q", "Nothing is saved.")
    expect screen(first).contains("Start with --page 1 to get back here.")
    quit(first)
    expect first.stderr().starts_with("popup: not saved: ") and read_file_bytes("mine") == other

    second = started("--bookmark mine", "open the book")
    press(second, "c", "22 *")
    quit(second)
  })
}

test "Ctrl-C on the cover leaves alone a bookmark that was copied in" with scenarios {
  on_machine(() => {
    other = make_other()
    game = started("--bookmark mine", "open the book")
    bring_in(other)
    game.type_text("\x03")
    expect game.wait_for_exit(1s) == 130 and read_file_bytes("mine") == other
  })
}

test "a text or an emptied file is left alone, and saving goes on once it's gone" with scenarios {
  on_machine(() => {
    game = started("--page 1 --bookmark mine", "Moves 0")
    bring_in("my notes\n")
    press(game, "d", "Not saved")
    expect scenarios.read_file("mine") == "my notes\n"
    bring_in("")
    press(game, "a", "Moves 2")
    scenarios.wait(2s)
    expect screen(game).contains("Not saved") and scenarios.read_file("mine") == ""
    scenarios.remove_file("mine")
    expect becomes_true(1s, () => not screen(game).contains("Not saved"))
    quit(game)
    quit(started("--page 1 --bookmark mine", "Moves 2"))
  })
}

test "saving goes on after what was last saved is copied back" with scenarios {
  on_machine(() => {
    game = started("--page 1 --bookmark mine", "Moves 0")
    press(game, "d", "Moves 1")
    scenarios.wait(1s)
    bring_in(read_file_bytes("mine") else panic("nothing was saved"))
    press(game, "aq", "Your place is kept.")
    quit(game)
    expect game.stderr() == ""
    quit(started("--page 1 --bookmark mine", "Moves 2"))
  })
}

test "a bookmark that arrives while a save waits for the disk is left alone" with scenarios {
  arrival = each(Arrival.all)
  on_machine(() => {
    other = make_other()
    game = started("--page 1 --bookmark mine", "Moves 0")
    scenarios.set_disk_fault(:slow(1s))
    game.type_text("d")
    scenarios.wait(300ms)
    bring_in(other, arrival)
    expect becomes_true(3s, () => screen(game).contains("Not saved"))
    quit(game)
    expect read_file_bytes("mine") == other
  })
}

test "a file can only be saved over in an instant that has no wait for the disk" with scenarios {
  set_time_limit(120s)
  (arrival, is_missing, operation) = (each(Arrival.all), each(false, true), each(1..=70))
  on_machine(() => {
    game = started("--page 1 --bookmark mine", "Moves 0")
    if is_missing { scenarios.remove_file("mine") }
    scenarios.set_disk_fault(:slow(1s), optional: true)  // An early file stops the save at once.
    (_, has_outlasted_instant) = sim.pause_at_file_operation(
      operation,
      1ms,
      () => {
        game.type_text("d")
        scenarios.wait(3s)
      },
      _ => {
        bring_in("my notes", arrival)
        scenarios.wait(10ms)
        scenarios.read_file("mine") == "my notes"
      },
    )

    if operation == 70 { expect has_outlasted_instant is none }  // So no operation was left out.
    quit(game)
    if has_outlasted_instant == true {
      expect scenarios.read_file("mine") == "my notes"
      expect game.stderr().starts_with("popup: not saved: ")
    }
  })
}

test "no key waits for the disk" with scenarios {
  on_machine(() => {
    game = started("--page 1", "Moves 0")
    scenarios.set_disk_fault(:slow(3s))
    for moves in 1..=16 {
      press(game, if moves % 2 == 1 { "d" } else { "a" }, "Moves {moves} ")
      scenarios.wait(500ms)
    }
  })
}

test "however the game ends, it waits just as long as its saves take" with scenarios {
  set_time_limit(120s)
  (farewell, status) = farewells[each(0..farewells.size)]
  (flush, flushes_done) = (each(1ms, 2s, 3s, 7s), each(0..=4))
  on_machine(() => {
    first = started("--page 1", "Moves 0")
    scenarios.set_disk_fault(:slow(flush))
    press(first, "d", "Moves 1")
    press(first, "dw", "Moves 3")
    scenarios.wait(flush * flushes_done)
    send(first, farewell)

    // There are two saves at the most, and each has two flushes.
    expect first.wait_for_exit(flush * (4 - flushes_done) + 500ms) == status
    expect first.stderr() == ""
    scenarios.power_loss()
    scenarios.set_disk_fault(:ok)
    quit(started("--page 1", "Moves 3"))
  })
}

test "a signal ends the game after 30 seconds at the most, with the file whole" with scenarios {
  (flush, moves_kept) = each((9s, 3), (12s, 1), (20s, 1), (1h, 0))
  on_machine(() => {
    first = started("--page 1", "Moves 0")
    scenarios.set_disk_fault(:slow(flush))
    press(first, "d", "Moves 1")
    press(first, "dw", "Moves 3")
    first.signal(:term)
    expect first.wait_for_exit(29s) is none and first.wait_for_exit(2s) is not none
    scenarios.set_disk_fault(:ok)
    quit(started("--page 1", "Moves {moves_kept}"))
  })
}

const no_home_line =
  "popup: not saved: there's no home folder, so name a file with --bookmark FILE\n"

test "with no home folder, the game says why nothing was saved" with scenarios {
  (arguments, expected) = each(("--page 1", no_home_line), ("--page 1 --bookmark mine", ""))
  on_machine(has_home: false, () => {
    game = started(arguments, "Moves 0")
    press(game, "d", "Moves 1")
    quit(game)
    expect game.stderr() == expected
  })
}

type Trouble = no_home | no_folder | full_disk | other_file

test "a game that ends unsaved says why, once, with its usual status" with scenarios {
  (farewell, status) = farewells[each(0..farewells.size)]
  trouble = each(Trouble.all)
  (option, reason) = match trouble {
    :no_home => ("", "no home folder")
    :no_folder => (" --bookmark folder/mine", "no such file or folder")
    :full_disk => (" --bookmark mine", "full")
    :other_file => (" --bookmark mine", "exists")
  }

  on_machine(has_home: false, () => {
    game = started("--page 1{option}", "Moves 0")
    if trouble is :full_disk { scenarios.set_disk_fault(:full) }
    if trouble is :other_file { bring_in("my notes") }
    press(game, "d", "Not saved")
    scenarios.wait(2s)
    send(game, farewell)
    expect game.wait_for_exit(1s) == status
    lines = game.stderr().lines().map(line => Text(line))
    expect lines.size == 1
    expect lines[0].starts_with("popup: not saved: ") and lines[0].contains(reason)
  })
}
