// Saving to a disk that's slow or fails, or with nowhere to save to.
import server/scenarios { becomes_true, write_file }
import ./machine {
  bring_in, expect_refused, farewells, on_machine, press, quit, screen, send, started,
}

test "no key waits for the disk" with scenarios {
  on_machine(() => {
    game = started("--page 1", "Moves 0")
    scenarios.set_disk_fault(:slow(3s))
    for moves in 1..=16 {
      press(game, if moves % 2 == 1 { "d" } else { "a" }, "Moves {moves} ")
      scenarios.wait(500ms)
    }
  })
}

test "once the question says that the place is kept, a power cut loses nothing" with scenarios {
  delay = each(10ms, 200ms)
  on_machine(() => {
    first = started("--page 1", "Moves 0")
    scenarios.set_disk_fault(:slow(delay))
    press(first, "wwq", "Your place is kept.")
    scenarios.power_loss()
    scenarios.set_disk_fault(:ok)
    quit(started("--page 1", "Moves 2"))
  })
}

test "the question never says that a move is kept if saving it fails" with scenarios {
  on_machine(() => {
    game = started("--page 1", "Moves 0")
    scenarios.set_disk_fault(:full)
    press(game, "wq", "Nothing is saved.")
    expect not game.terminal_output().contains("kept")
    quit(game)
    expect game.stderr().contains("popup: not saved: ")
  })
}

test "the page says Not saved until the bookmark's folder is made" with scenarios {
  on_machine(() => {
    first = started("--page 2 --bookmark folder/mark", "Not saved")
    press(first, "w", "Moves 1")
    expect screen(first).contains("Not saved")
    press(first, "q", "Nothing is saved.")
    expect screen(first).contains("--page 2")
    press(first, "n", "Not saved")
    write_file("folder/other", "")
    first.type_text("w")
    expect becomes_true(1s, () => not screen(first).contains("Not saved"))
    expect_refused("folder/mark", "another game has it open")
    quit(first)
    quit(started("--page 2 --bookmark folder/mark", "Moves 2"))
  })
}

test "a save that fails is tried again, with no key pressed" with scenarios {
  fault: scenarios.DiskFault = each(:full, :error)
  on_machine(() => {
    first = started("--page 1", "Moves 0")
    scenarios.set_disk_fault(fault)
    press(first, "w", "Not saved")
    scenarios.set_disk_fault(:ok)
    expect becomes_true(1s, () => not screen(first).contains("Not saved"))
    scenarios.power_loss()
    quit(started("--page 1", "Moves 1"))
  })
}

test "with no home folder, the game can still be played" with scenarios {
  on_machine(has_home: false, () => {
    game = started("--page 1", "Not saved")
    press(game, "w", "Moves 1")
    expect screen(game).contains("Not saved")
    press(game, "q", "Nothing is saved.")
    quit(game)
  })
}

const no_home_line =
  "popup: not saved: there's no home folder, so name a file with --bookmark FILE\n"

test "with no home folder, the game says why nothing was saved" with scenarios {
  (arguments, expected) = each(("--page 1", no_home_line), ("--page 1 --bookmark mine", ""))
  on_machine(has_home: false, () => {
    game = started(arguments, "Moves 0")
    press(game, "d", "Moves 1")
    quit(game)
    expect game.stderr() == expected
  })
}

type Trouble = no_home | no_folder | full_disk | other_file

test "a game that ends unsaved says why, once, with its usual status" with scenarios {
  (farewell, status) = farewells[each(0..farewells.size)]
  trouble = each(Trouble.all)
  (option, reason) = match trouble {
    :no_home => ("", "there's no home folder, so name a file with --bookmark FILE")
    :no_folder => (" --bookmark folder/mine", `"folder/mine": no such file or folder`)
    :full_disk => (" --bookmark mine", `"mine": the disk is full`)
    :other_file => (" --bookmark mine", `"mine": it already exists`)
  }

  on_machine(has_home: false, () => {
    game = started("--page 1{option}", "Moves 0")
    if trouble is :full_disk { scenarios.set_disk_fault(:full) }
    if trouble is :other_file { bring_in("my notes") }
    press(game, "d", "Not saved")
    scenarios.wait(2s)
    send(game, farewell)
    expect game.wait_for_exit(1s) == status
    expect game.stderr() == "popup: not saved: {reason}\n"
  })
}
