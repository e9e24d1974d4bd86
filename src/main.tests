// These tests run the real main on a simulated machine.
import sim
import tasks
import extra/tui
import server/scenarios {
  HostProcess, becomes_true, main_host, read_file, remove_file, run_command, set_disk_fault,
  start_command, write_file,
}
import ./driver { Driver }
import ./heights_csv
import ./keyboard { clear_line, ctrl_c, ctrl_z, esc }

fn screen(process: HostProcess) -> Text {
  var pane = tui.Pane.new(80, 24, 0)
  _ = pane.push(process.terminal_output().bytes)
  pane.frame(0).text()
}

// Types the keys, and waits for the screen to show the text.
fn press(process: HostProcess, keys: Str, expected: Str) {
  process.type_text(keys)
  expect becomes_true(2s, () => screen(process).contains(expected))
}

fn start(arguments: Str = "town.json") -> HostProcess {
  process = start_command(arguments, has_terminal: true)
  expect becomes_true(2s, () => screen(process).contains("Height Survey Loops"))
  process
}

fn saved_markers() -> Size {
  text = read_file("town.json") else return 0
  (survey_file.decode(text) catch e { panic("{e.reason}") }).markers.size
}

test "a survey is saved at the end, and opened again" with scenarios {
  scenarios.run(main, autostart: false, () => {
    first = start()
    first.type_text("dmLm{esc}rH\rq")
    expect first.wait_for_exit(2s) == 0 and saved_markers() == 2
    press(start(), "", "1 unchecked")
  })
}

test "changes are saved as they're made, so a kill doesn't lose them" with scenarios {
  scenarios.run(main, autostart: false, () => {
    process = start()
    press(process, "dm", "●")
    expect becomes_true(1s, () => saved_markers() == 1)
    process.signal(:kill)
    press(start(), "", "●")
  })
}

test "a change is saved within half a second, even while keys keep coming" with scenarios {
  scenarios.run(main, autostart: false, () => {
    process = start()
    for (keys, markers) in [("dm{esc}", 1), ("u", 0), ("U", 1)] {
      process.type_text(keys)
      for _ in 0..10 {
        _ = tasks.sleep(50ms)
        process.type_text("l")
      }

      expect saved_markers() == markers
    }
  })
}

// Starts on a file that has the sample. Reading slow/book.csv then takes until the disk is mended,
// so it stands for any key, however slow.
fn start_with_slow_book() -> HostProcess {
  sim.set_max_delay(0ms)
  write_file("town.json", survey_file.encode(sample.town()))
  write_file("slow/book.csv", "from,to,rise\n")
  set_disk_fault(:stalled("slow"))
  start()
}

const slow_key = "{esc}bslow/book.csv\r"

const changes = [
  "dK",
  "x",
  "m{clear_line}Z\r",
  "f{clear_line}\r",
  "2\r",
  "u",
  "U",
  "s{clear_line}250\r",
]

test "whatever has been shown is saved within half a second, however long the next key takes" (
  steps: [(u8, u8); 4],
) with scenarios {
  scenarios.run(main, autostart: false, () => {
    process = start_with_slow_book()
    var model = Driver(sample.town()), pause = 0ms
    for (choice, ticks) in steps {
      keys = esc + changes[choice % changes.size]
      process.type_text(keys)
      _ = model.press(keys)
      pause = 2ms * (ticks % 250)
      _ = tasks.sleep(pause)
    }

    process.type_text(slow_key)
    _ = tasks.sleep(500ms - pause)
    expect survey_file.decode(read_file("town.json") else "") == model.state.survey.value
    set_disk_fault(:ok)
    press(process, "", "Book read")
  })
}

test "a save that fails is reported within half a second, however long the next key takes"
    with scenarios {
  scenarios.run(main, autostart: false, () => {
    process = start_with_slow_book()
    write_file("town.json", "someone else's")
    process.type_text("x")
    pause = each(1ms, 100ms, 190ms, 200ms, 210ms, 400ms)
    _ = tasks.sleep(pause)
    process.type_text(slow_key)
    _ = tasks.sleep(500ms - pause)
    expect screen(process).starts_with(" NOT SAVED: ")

    // Once a save has gone through, the message goes.
    remove_file("town.json")
    _ = tasks.sleep(500ms)
    expect saved_markers() == 12
    set_disk_fault(:ok)
    press(process, "", "Book read")
    expect screen(process).starts_with(" Height Survey Loops")
  })
}

test "a signal during a slow key doesn't stop the save" with scenarios {
  scenarios.run(main, autostart: false, () => {
    process = start_with_slow_book()
    for keys in ["X", slow_key] {
      process.type_text(keys)
      _ = tasks.sleep(10ms)
    }

    process.signal(each(:hup, :term))
    _ = tasks.sleep(480ms)
    expect saved_markers() == 11
    set_disk_fault(:ok)
  })
}

test "a change that's made during a slow save is still saved within half a second" with scenarios {
  scenarios.run(main, autostart: false, () => {
    sim.set_max_delay(0ms)
    process = start()
    set_disk_fault(:slow(110ms))
    process.type_text("dm")
    _ = tasks.sleep(10ms * each(18..=30))
    process.type_text("Lm")
    _ = tasks.sleep(500ms)
    expect saved_markers() == 2
  })
}

test "a change that's made during a save is saved too, by Ctrl-Z and the end as well" (
  pauses: [u8; 4],
  is_full: Bool,
) with scenarios {
  scenarios.run(main, autostart: false, () => {
    process = start()
    set_disk_fault(:slow(80ms), optional: true)
    if is_full { main_host().edit_disk(disk => disk.free_bytes = 0) }
    for i, keys in ["dm", "Lm", "Lm{ctrl_z}", "Lm"] {
      process.type_text(keys)

      // Keys that come before it has resumed are meant for the shell.
      if keys.ends_with(ctrl_z) { _ = tasks.sleep(2s) }
      _ = tasks.sleep(2ms * pauses[i])
    }

    main_host().edit_disk(disk => disk.free_bytes = 1 << 20)
    process.type_text("q")
    expect process.wait_for_exit(5s) == 0 and saved_markers() == 4
  })
}

test "the last change is saved after Ctrl-C or a signal" with scenarios {
  scenarios.run(main, autostart: false, () => {
    first = start()
    first.type_text("dm{ctrl_c}")
    expect first.wait_for_exit(2s) == 130 and saved_markers() == 1

    second = start()
    press(second, "dLLLm", "─●")
    second.signal(:term)
    _ = second.wait_for_exit(2s)
    expect saved_markers() == 2
  })
}

test "two copies at once don't overwrite each other's work" with scenarios {
  scenarios.run(main, autostart: false, () => {
    copies = [start(), start()]
    copies[0].type_text("dm")
    copies[1].type_text("dmLm")
    expect becomes_true(3s, () => copies.any(process => screen(process).contains("NOT SAVED")))
    winner = saved_markers() - 1
    for process in copies { process.type_text("q") }

    loser = copies[1 - winner]
    expect copies[winner].wait_for_exit(2s) == 0 and loser.wait_for_exit(2s) == 1
    expect saved_markers() == winner + 1 and loser.terminal_output().contains(`"name":"A"`)
  })
}

test "a save that fails is reported, and tried again" with scenarios {
  scenarios.run(main, autostart: false, () => {
    process = start()
    main_host().edit_disk(disk => disk.free_bytes = 0)
    press(process, "dm", "NOT SAVED")
    main_host().edit_disk(disk => disk.free_bytes = 1 << 20)
    press(process, "", "Height Survey Loops")
    expect saved_markers() == 1
  })
}

test "work that can't be saved is printed whole, and the other version is kept" with scenarios {
  scenarios.run(main, autostart: false, () => {
    process = start("--sample town.json")
    expect becomes_true(1s, () => saved_markers() == 12)
    write_file("town.json", "someone else's")
    press(process, "s{clear_line}250\r", "NOT SAVED")
    process.type_text("q")
    expect process.wait_for_exit(2s) == 1 and read_file("town.json") == "someone else's"

    var mine = sample.town()
    mine.square_meters = 250
    expect process.terminal_output().contains(survey_file.encode(mine))
  })
}

test "just looking at a survey doesn't rewrite its file" with scenarios {
  scenarios.run(main, autostart: false, () => {
    by_hand = survey_file.encode(sample.town()).replace(",", ", ")
    write_file("town.json", by_hand)
    process = start()
    press(process, "2345\t1t\r", "If #")
    _ = tasks.sleep(1s)
    process.type_text("q")
    expect process.wait_for_exit(2s) == 0 and read_file("town.json") == by_hand
  })
}

test "a file that can't be read isn't taken for a new one" with scenarios {
  scenarios.run(main, autostart: false, () => {
    write_file("town.json", "private")
    main_host().edit_disk(disk => disk.denied.push("town.json"))
    result = run_command(each("town.json", "--sample town.json"))
    expect result.exit_code == 1 and result.stderr.contains("can't read the survey")
    main_host().edit_disk(disk => disk.denied.clear())
    expect read_file("town.json") == "private"
  })
}

test "a file that isn't a survey is left alone" with scenarios {
  scenarios.run(main, autostart: false, () => {
    write_file("town.json", "shopping list")
    result = run_command("town.json")
    expect result.exit_code == 1 and result.stderr.contains("isn't a valid survey")
    expect read_file("town.json") == "shopping list"
  })
}

test "it says so if there's no terminal" with scenarios {
  scenarios.run(main, autostart: false, () => {
    result = run_command("town.json")
    expect result.exit_code == 1 and result.stderr.contains("can't use the terminal")
    expect read_file("town.json") is none
  })
}

test "the sample starts a new file, and never replaces one" with scenarios {
  scenarios.run(main, autostart: false, () => {
    process = start("--sample town.json")
    process.type_text("q")
    expect process.wait_for_exit(2s) == 0 and saved_markers() == 12

    result = run_command("--sample town.json")
    expect result.exit_code == 1 and result.stderr.contains("already exists")
  })
}

test "what a book brings in is saved, and the book is left as it was" with scenarios {
  scenarios.run(main, autostart: false, () => {
    book = "from,to,rise\r\nK,J,-1.25\r\n"
    write_file("books/day1.csv", book)
    process = start("--sample town.json")

    // The survey's own file is no book, and keys that are typed ahead wait for the reading.
    expect becomes_true(1s, () => saved_markers() == 12)
    press(process, "btown.json\r", "Line 1: ")
    press(process, "{clear_line}books/day1.csv\r5", "Height, m")

    var measured = sample.town()
    measured.set_rise(13, 1.25)
    expect becomes_true(1s, () => read_file("town.json") == survey_file.encode(measured) + "\n")
    process.type_text("q")
    expect process.wait_for_exit(2s) == 0 and read_file("books/day1.csv") == book
  })
}

test "the example in README.md runs as it's shown" with scenarios {
  scenarios.run(main, autostart: false, () => {
    process = start("--sample town.json")
    press(process, "3", "Off, mm")
    expect screen(process).count("! -") + screen(process).count("! +") == 2
    press(process, "4", "The rise of #4\u{a0}B→E is about 48.9 mm")
    press(process, "\r\r{clear_line}-5.2651\r", "3 Loops  4 Blame  5 Heights")
    press(process, "5", "Height, m")
    press(process, "wheights.csv\r", "Wrote 11 heights.")
    process.type_text("q")
    expect process.wait_for_exit(2s) == 0
    expect read_file("heights.csv") == """
      marker,height,error_mm,status
      A,112.4800,,fixed
      B,110.1630,1.1,adjusted
      C,115.8043,1.4,adjusted
      D,106.3756,1.1,adjusted
      E,104.8983,1.1,adjusted
      F,107.3174,1.2,adjusted
      G,101.6462,1.4,adjusted
      H,99.8572,1.2,adjusted
      I,98.2150,,fixed
      J,123.0647,2.1,unchecked
      K,,,no height
      L,96.4647,2.1,unchecked

      """
  })
}

test "the heights are written each evening to the same path, and no work is written over"
    with scenarios {
  scenarios.run(main, autostart: false, () => {
    first = start("--sample town.json")
    press(first, "wheights.csv\r", "Wrote 11 heights")
    first.type_text("q")
    expect first.wait_for_exit(2s) == 0

    book = "from,to,rise\nK,J,-1.25\n"
    write_file("day2.csv", book)
    second = start()
    press(second, "bday2.csv\rwday2.csv\r", "isn't replaced")
    press(second, "{clear_line}town.json\r", "That's where the survey is kept.")
    press(second, "{clear_line}heights.csv\r", "Wrote 12 heights")
    second.type_text("q")
    expect second.wait_for_exit(2s) == 0 and saved_markers() == 12 and read_file("day2.csv") == book
    expect (read_file("heights.csv") else "").contains("\nK,124.3101,2.5,unchecked\n")
  })
}

test "the heights can't take the place of a survey that isn't saved yet" with scenarios {
  scenarios.run(main, autostart: false, () => {
    process = start(each("town.json", "./town.json"))
    press(process, "w./town.json\r", "That's where the survey is kept.")
    press(process, "{clear_line}heights.csv\r", "Wrote 0 heights.")
    expect read_file("town.json") is none
    process.type_text("dmq")
    expect process.wait_for_exit(2s) == 0 and saved_markers() == 1
  })
}

test "nor can they take the sample's place, before its first save or after it" with scenarios {
  scenarios.run(main, autostart: false, () => {
    is_saved = each(false, true)
    if not is_saved { main_host().edit_disk(disk => disk.free_bytes = 0) }
    process = start_command("--sample town.json", has_terminal: true)
    _ = tasks.sleep(1s)
    press(process, "wtown.json\r", "That's where the survey is kept. Type another path.")
    expect screen(process).contains("Write the heights to: town.json")
    expect saved_markers() == if is_saved { 12 } else { 0 }
  })
}

test "two copies that write to one path at once leave the whole of one's heights" with scenarios {
  scenarios.run(main, autostart: false, () => {
    copies = [start("--sample town.json"), start("empty.json")]
    for process in copies { process.type_text("wheights.csv\r") }
    for process in copies { press(process, "", "Wrote ") }

    texts = [sample.town(), Survey()].map(
      current => heights_csv.encode(current, App(current, "town.json").results.value)
    )
    last = texts.find(read_file("heights.csv") else "") else panic("the file is neither's")

    // The other copy finds that its file has been changed.
    press(copies[1 - last], "wheights.csv\r", "has changed since you wrote it")
    expect read_file("heights.csv") == texts[last]
  })
}
