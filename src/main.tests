// These tests run the real main on a fake terminal. Time is simulated, so waiting takes no time.
import sockets { FakeSignals }
import system { FakeDisk, FakeEnv, FakeLog, FakeStdin, FakeStdout }
import unix { FakeTerminal }
import ./brake { Brake }
import ./screens { down, shows }

with Env = FakeEnv { vars: Map(), arguments: ["part.json"] },
  Fs, Disk, FileInfo, FileControl = FakeDisk.new(),
  Log = FakeLog.new(),
  Signals = FakeSignals.new(),
  Stdin = FakeStdin { input: [], stays_open: true },
  Stdout, Console = FakeStdout.new(),
  Terminal = FakeTerminal.new()

fn saved_sections() -> List<part.OutsideLength> { load("part.json").saved?.sections else [] }

test "q puts the terminal back and prints the marking list" {
  // If the q were lost, the program would rightly keep running.
  run_as_written()
  Env.arguments = []
  Stdin.after(2s, "q")
  expect main() == 0 and Terminal.mode is :normal
  expect Stdout.out.contains("Side view") and Stdout.out.contains("Flat length: 77.39 mm")
  expect Fs.files.is_empty()
}

const channel_list = """
  READY TO CUT

  Flat length: 94.79 mm
  Thickness: 1.5 mm
  K-factor: 0.440 (assumed)

  Measure every centerline from the reference edge, where section 1 starts.
  Mark them all on one face. Up folds toward that face.

  Bend  Centerline  Way  Angle  Inside radius
     1       18.70   up    90°            1.5
     2       76.09   up    90°            1.5

  Die: 12 mm
  Punch: 10 mm
  Step 1: bend 1, marked face up.
  Step 2: bend 2, marked face up.

  The flat length is the straights plus the allowances, before rounding.

  Section  Outside  Straight  Bend allowance
        1       20     17.00            3.39
        2       60     54.00            3.39
        3       20     17.00

  """

test "README.md's example runs as it's shown" {
  run_as_written()
  Stdin.after(1s, "20{down}60\ra{down}20\rd12\rq")
  expect main() == 0 and Stdout.out.ends_with(channel_list)
}

test "README.md's file holds the same part" {
  run_as_written()
  Env.arguments = ["--list", "part.json"]
  contents = `{"unit":"millimeters",`
    + `"material":{"thickness":1.5,"k_factor":0.44,"is_calibrated":false},`
    + `"shortest_section":10,"brake":{"die_opening":12,"punch_thickness":10},`
    + `"sections":[20,60,20],"bends":[{"angle":90,"direction":"up","radius":1.5},{}]}`
  Fs.files["part.json"] = copy contents.bytes
  expect main() == 0 and Stdout.out == channel_list
}

test "Q quits too, from the table or the marking list" {
  run_as_written()
  Env.arguments = []
  Stdin.after(1s, "exit\r\x1b")
  Stdin.after(2s, each("Q", "MQ"))
  Stdin.after(3s, "\x03")
  expect main() == 0 and Stdout.out.contains("Flat length: 77.39 mm")
}

test "Ctrl-C isn't a success, but the work is saved" {
  run_as_written()
  Stdin.after(1s, "60\r\x03")
  expect main() == 130 and not Stdout.out.contains("Centerline")
  expect saved_sections() == [60, 30]
}

test "the terminal is put back after SIGTERM, and the work is saved" {
  run_as_written()  // If the signal were lost, the program would rightly keep running.
  Stdin.after(990ms, "60\r")
  Signals.after(1s, :term)
  _ = main()
  expect Terminal.mode is :normal and Signals.exit_signal == :term
  expect saved_sections() == [60, 30]
}

test "it says so if there's no terminal" {
  Terminal.attached = false
  expect main() == 1 and Log.lines.any(line => line.contains("can't use the terminal"))
}

test "a part and its calibration are there the next time" {
  run_as_written()
  Stdin.after(1s, "c77.2\r50\r30\r\r\rq")
  expect main() == 0

  Stdin.after(1s, "150\rq")
  expect main() == 0 and Stdout.out.contains("Flat length: 177.20 mm")
}

test "an older file has no die and a 10 mm punch, and a brake that's set is saved" {
  run_as_written()
  Fs.files["part.json"] = copy `{"shortest_section":8,"sections":[50,30],"bends":[{}]}`.bytes
  expect load("part.json").saved?.brake == Brake { die_opening: 0, punch_thickness: 10 }

  Stdin.after(1s, "d12\rp6\rq")
  expect main() == 0
  expect load("part.json").saved?.brake == Brake { die_opening: 12, punch_thickness: 6 }
}

test "a saved calibration is kept, even in a part whose bend is too slight to test" {
  run_as_written()
  contents = `{"material":{"k_factor":0.042,"is_calibrated":true},`
    + `"sections":[50,30],"bends":[{"angle":10}]}`
  Fs.files["part.json"] = copy contents.bytes
  Stdin.after(1s, "q")
  expect main() == 0 and Stdout.out.contains("K-factor: 0.042 (calibrated)")
  expect Fs.files["part.json"] == contents
}

test "a part that can't be saved is printed at the end" {
  run_as_written()
  Fs.free_bytes = 0
  Stdin.after(1s, "61\r")
  Stdin.after(2s, "q")
  expect main() == 1
  expect Stdout.out.contains("Not saved") and Stdout.out.contains("61.000000")
}

test "a save that fails is reported while the marking list is open" {
  run_as_written()
  Fs.free_bytes = 0
  Stdin.after(100ms, "61\rm")
  Stdin.after(2s, "q")
  expect main() == 1 and Stdout.out.contains("Marking list")
  expect Stdout.out.contains("Not saved")
}

test "a file that isn't a part is left alone" {
  run_as_written()
  contents = each(
    "shopping list",
    `{"sections":[],"bends":[]}`,
    `{"sections":[50,30],"bends":[]}`,
    `{"sections":[50,30],"bends":[{"angle":181}]}`,
    `{"sections":[50,30],"bends":[{"raduis":3}]}`,
    `{"sections":[50],"bends":[],"material":{"thickness":0}}`,
    `{"sections":[50],"bends":[],"brake":{"punch_thickness":0.5}}`,
  )
  Fs.files["part.json"] = copy contents.bytes
  expect main() == 1 and Fs.files["part.json"] == contents
  expect Log.lines.any(line => line.contains("doesn't hold a part"))
}

test "--list needs no terminal, and its exit code says whether the part is ready" {
  run_as_written()
  Terminal.attached = false
  Env.arguments = ["--list", "part.json"]
  expect main() == 1 and Fs.files.is_empty()

  Fs.files["part.json"] = copy `{"sections":[50,30],"bends":[{}]}`.bytes
  expect main() == 0 and Stdout.out.starts_with("READY TO CUT\n")

  Fs.files["part.json"] = copy `{"sections":[50,30,30,50],"bends":[{},{},{}]}`.bytes
  expect main() == 3 and Stdout.out.contains("DO NOT CUT\n- The profile crosses itself")

  Env.arguments = ["--list"]
  expect main() == 2
}

test "a file's lengths are millimeters, even if it's listed in inches" {
  run_as_written()
  Env.arguments = ["--list", "part.json"]
  Fs.files["part.json"] = copy `{"unit":"inches","sections":[50.8,25.4],"bends":[{}]}`.bytes
  expect main() == 0 and Stdout.out.starts_with("READY TO CUT\n\nFlat length: 2.897 in\n")

  list = Stdout.out.utf8_lossy()
  expect shows(list, "1 1.949 up 90°") and shows(list, "1 2 1.882") and shows(list, "2 1 0.882")
}

test "--list gives a figure for each bend of over 90° and at most 170°" {
  run_as_written()
  Env.arguments = ["--list", "part.json"]
  contents = `{"material":{"thickness":1},"sections":[100,100,100,60,20],"bends":[`
    + `{"angle":90,"radius":2},{"angle":120,"direction":"down","radius":2},`
    + `{"angle":170,"radius":2},{"angle":180,"direction":"down","radius":2}]}`
  Fs.files["part.json"] = copy contents.bytes
  expect main() == 0 and Stdout.out.contains("Flat length: 379.85 mm")
  expect Stdout.out.contains(
    "enter them.\nBend 2: take 2.20 mm off each side.\nBend 3: take 31.29 mm off each side.\n\n"
  )
}

test "--list exits with 3 if no order works, and has the marks but no steps" {
  run_as_written()
  Env.arguments = ["--list", "part.json"]
  Fs.files["part.json"] =
    copy `{"brake":{"die_opening":20},"sections":[50,14.14],"bends":[{}]}`.bytes
  expect main() == 3 and not Stdout.out.contains("Step")
  expect Stdout.out.starts_with(
    "DO NOT CUT\n- No order of bends works: bend 1 can't span the die.\n"
  )
  expect Stdout.out.contains("Flat length: 61.53 mm") and Stdout.out.contains("48.70")

  Fs.files["part.json"] =
    copy `{"brake":{"die_opening":20},"sections":[50,14.15],"bends":[{}]}`.bytes
  expect main() == 0 and Stdout.out.contains("Step 1: bend 1, marked face up.\n")
}

test "a part whose every order starts a step inside the die is held back until there's no die" {
  run_as_written()
  contents = `{"brake":{"die_opening":9},"sections":[80,25,30],`
    + `"bends":[{"angle":135},{"angle":180,"direction":"down","radius":0}]}`
  Fs.files["part.json"] = copy contents.bytes
  Env.arguments = ["--list", "part.json"]
  expect main() == 3 and not Stdout.out.contains("Step")
  expect Stdout.out.starts_with("DO NOT CUT\n- No order of bends works: bend 2 hits the die.\n")
  expect Stdout.out.contains("Flat length: 133.16 mm")
  expect Stdout.out.contains("79.54") and Stdout.out.contains("103.63")

  Env.arguments = ["part.json"]
  Stdin.after(1s, "d0\rq")
  expect main() == 0 and Stdout.out.contains("READY TO CUT\n")
}
