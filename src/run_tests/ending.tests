// Quitting, Ctrl-C, signals, kills and power cuts.
import unix { SignalKind }
import server/scenarios { read_file_bytes }
import ./machine { farewells, on_machine, press, quit, screen, send, started, usual_file }

test "Ctrl-C and signals lose nothing" with scenarios {
  how: SignalKind? = each(none, :term, :hup)
  on_machine(() => {
    first = started("--page 2 --bookmark mark", "Moves 0")
    press(first, "cs sdd ", "Moves 4")
    if how is some(signal) { first.signal(signal) } else { first.type_text("\x03") }
    expect first.wait_for_exit(1s) is not none

    second = started("--page 3 --bookmark mark", "Moves 4")
    expect screen(second).contains("BACK: you are here") and read_file_bytes(usual_file) is none
    quit(second)
  })
}

test "keys that arrive together with Ctrl-C are kept" with scenarios {
  on_machine(() => {
    first = started("--page 1", "Moves 0")
    first.type_text("wwx\x03")
    expect first.wait_for_exit(1s) == 130
    quit(started("--page 1", "Moves 2"))
  })
}

test "however the game ends, it waits just as long as its saves take" with scenarios {
  set_time_limit(120s)
  (farewell, status) = farewells[each(0..farewells.size)]
  (flush, flushes_done) = (each(1ms, 2s, 3s, 7s), each(0..=4))
  on_machine(() => {
    first = started("--page 1", "Moves 0")
    scenarios.set_disk_fault(:slow(flush))
    press(first, "d", "Moves 1")
    press(first, "dw", "Moves 3")
    scenarios.wait(flush * flushes_done)
    send(first, farewell)

    // There are two saves at the most, and each has two flushes.
    expect first.wait_for_exit(flush * (4 - flushes_done) + 500ms) == status
    expect first.stderr() == ""
    scenarios.power_loss()
    scenarios.set_disk_fault(:ok)
    quit(started("--page 1", "Moves 3"))
  })
}

test "a signal ends the game after 30 seconds at the most, with the file whole" with scenarios {
  (flush, moves_kept) = each((9s, 3), (12s, 1), (20s, 1), (1h, 0))
  on_machine(() => {
    first = started("--page 1", "Moves 0")
    scenarios.set_disk_fault(:slow(flush))
    press(first, "d", "Moves 1")
    press(first, "dw", "Moves 3")
    first.signal(:term)
    expect first.wait_for_exit(29s) is none and first.wait_for_exit(2s) is not none
    scenarios.set_disk_fault(:ok)
    quit(started("--page 1", "Moves {moves_kept}"))
  })
}

test "a kill or a power cut loses nothing that's a second old" with scenarios {
  is_power_cut = each(false, true)
  on_machine(() => {
    first = started("--page 2", "Moves 0")
    press(first, "cs sdd ", "Moves 4")
    scenarios.wait(1s)
    if is_power_cut { scenarios.power_loss() } else { first.signal(:kill) }
    expect first.wait_for_exit(1s) is not none

    second = started("--page 3", "Moves 4")
    expect screen(second).contains("BACK: you are here")
    quit(second)
  })
}
