// These tests run the real main on a fake terminal. Time is simulated, so waiting takes no time.
import file_details
import sockets { FakeSignals }
import system { FakeDisk, FakeEnv, FakeLog, FakeStdin, FakeStdout }
import tasks
import unix { FakeTerminal, InputMode, SignalKind, Terminal }
import extra/tui
import ./app { Command }
import ./keys { ctrl_c, ctrl_z, escape }
import ./sketches { heart_json, to_sketch }

with Env = FakeEnv { vars: Map(), arguments: ["plan.json"] },
  Fs, Disk, FileInfo, FileControl = FakeDisk.new(),
  Log = FakeLog.new(),
  Signals = FakeSignals.new(),
  Stdin = FakeStdin { input: [], stays_open: true },
  Stdout, Console = FakeStdout.new(),
  Terminal = FakeTerminal.new()

// `main` is private, so other modules' tests start it through this.
pub fn run() -> u8 { main() }

// Runs the program, and does `meanwhile` two seconds in.
pub fn run_with(meanwhile: fn()) -> u8 {
  codes = tasks.map([true, false], is_main => {
    if is_main { return main() }
    _ = tasks.sleep(2s)
    meanwhile()
    u8(0)
  })

  codes[0]
}

pub fn start_with_heart() {
  run_as_written()
  Env.arguments = ["heart.json"]
  put_file("heart.json", heart_json)
}

// Writes a file as another program would.
pub fn put_file(name: Str, contents: [u8]) { Fs.files[name] = copy contents }

pub fn saved_sketch(name: Str = "plan.json") -> Text {
  to_sketch(plan_format.decode(Fs.files[name]).outline)
}

pub fn screen_text() -> Text {
  var screen = tui.Pane.new(80, 24, 0)
  _ = screen.push(Stdout.out)
  screen.frame(0).text()
}

pub fn was_logged(text: Str) -> Bool { Log.lines.any(line => line.contains(text)) }

// Returns all that --print prints for this plan. The next run has the arguments that the last had.
pub fn printed_procedure(name: Str) -> Text {
  Stdout.out.clear()
  arguments = replace(edit Env.arguments, [name, "--print"])
  expect main() == 0
  Env.arguments = arguments
  replace(edit Stdout.out, []).utf8_lossy()
}

test "q quits, the terminal is put back, and the next run carries on" {
  // If the q were lost, the program would rightly keep running.
  run_as_written()
  Stdin.after(1s, "aSurvival\r")
  Stdin.after(2s, "q")
  expect run() == 0 and Terminal.mode is :normal
  expect Stdout.out.contains("Survival")

  Stdin.after(1s, "cPain\rq")
  expect run() == 0 and saved_sketch() == "Survival -Pain"
}

test "Ctrl-C isn't a success, but the work is saved" {
  run_as_written()
  Stdin.after(1s, "aA\r{ctrl_c}")
  expect run() == 130 and saved_sketch() == "A"
}

test "the terminal is put back after SIGTERM, and the work is saved" {
  run_as_written()  // If the signal were lost, the program would rightly keep running.
  Stdin.after(900ms, "aA\r")
  Signals.after(1s, :term)
  _ = run()
  expect Terminal.mode is :normal and Signals.exit_signal == :term and saved_sketch() == "A"
}

test "a plan that can't be saved is warned of, and printed at the end" {
  run_as_written()
  Fs.free_bytes = 0
  Stdin.after(1s, "aA\r")
  Stdin.after(2s, "q")
  expect run() == 1
  expect Stdout.out.contains("Not saved") and Stdout.out.contains(`"name": "A"`)
}

test "a p-value that's typed as a bound is refused, and leaves the plan as it was" {
  start_with_heart()
  (down, bound, row) =
    each(("jj", "<0.001", "› Q3 │ └ Walking distance"), ("jjj", ">0.5", "› Q4 └ Quality of life"))
  Stdin.after(1s, "{down}{bound}\r")
  Stdin.after(2500ms, escape)
  Stdin.after(3s, "u")
  Stdin.after(5s, "q")
  expect run_with(() => {
    expect screen_text().contains(row) and screen_text().contains("p-value: {bound}")
    expect screen_text().contains("A bound can't be tested. Enter one number")
    _ = tasks.sleep(2s)
    expect screen_text().contains(row) and screen_text().contains("✓ 0.018")
    expect screen_text().contains("There's nothing to undo.")
  }) == 0

  expect Fs.files["heart.json"] == heart_json
}

const heart_sketch =
  "Survival*4 -Hospital stays --Walking distance -Quality of life --Fatigue --Sleep Stroke"

test "Esc cancels a prompt though a p-value comes with it" {
  start_with_heart()
  before = printed_procedure("heart.json")
  Stdin.after(1s, each("=", "A", "r"))
  Stdin.after(1500ms, "\x1b0.03\r")
  Stdin.after(3s, "q")
  expect run() == 0 and saved_sketch("heart.json") == heart_sketch
  expect Fs.files["heart.json"] == heart_json.replace(`"0.004",`, `"0.03",`)
  expect printed_procedure("heart.json") == before
}

test "the key that comes with an Esc acts as usual" {
  start_with_heart()
  Stdin.after(1s, "=\x1bj")
  Stdin.after(3s, ctrl_c)
  _ = run_with(() => {
    expect screen_text().contains("› Q2") and not screen_text().contains("Esc cancel")
  })
}

test "Alt-b and Alt-f move by words at a prompt" {
  start_with_heart()
  Stdin.after(1s, "jjr\x1bbtest \x1bfs\rq")
  expect run() == 0
  expect Fs.files["heart.json"] == heart_json.replace("Walking distance", "Walking test distances")
}

data Aftermath { exit_code: u8, files: Map<Text, List<u8>>, screen: Text }

// Opens a fresh copy of the heart example, sends these pieces with pauses between, and then Ctrl-C.
fn after_sending(pieces: [Str], pause: Duration) -> Aftermath {
  start_with_heart()
  put_file("procedure.txt", "my notes")
  Stdout.out.clear()
  Stdin.scheduled.clear()
  for at, piece in pieces { Stdin.after(100ms + pause * at, piece) }
  Stdin.after(2s, ctrl_c)
  exit_code = run()

  // If a piece ended the run, there may have been no time to draw the keys before it.
  if not Stdin.scheduled.is_empty() { return Aftermath { exit_code, files: Fs.files, screen: "" } }

  // Stay on the full screen, to see what was last drawn there.
  Stdout.out = Stdout.out.replace("\x1b[?1049l", "")
  Aftermath { exit_code, files: Fs.files, screen: screen_text() }
}

// Checks that `opening`, Esc and `keys` do the same in a hurry as they do at leisure.
fn check_quick_escape(opening: Str, keys: Str) {
  at_leisure = after_sending([opening, "\x1b", keys], 500ms)
  expect after_sending(["{opening}\x1b{keys}"], 0s) == at_leisure
  expect after_sending(["{opening}\x1b", keys], 20ms) == at_leisure
}

test "any key does the same however soon it follows an Esc, unless the two look like another" {
  set_time_limit(120s)
  key = Char(u8(each(0..128)))
  if key is 'b' | 'f' | 'd' | '\x7f' | '[' | 'O' { return }
  check_quick_escape("=.01", "{key}0.03\r")
}

test "an arrow, a sign, a paste or another Esc does the same however soon it follows an Esc, on any page" {
  set_time_limit(120s)
  opening = each("", "A.01", "rx", "aNew", "s7", "nNew", "0.5", "=abc\r", "?", "p", "pw")
  key = each("", "y", "≥", "\x1b", "\x1b\x1b", "\x1b[B", "\x1bOC", "\x1b[200~d\x1b[201~")
  check_quick_escape(opening, "{key}1/60\r")
}

test "word keys and special keys edit a prompt, whole or in pieces, and are never commands" {
  set_time_limit(120s)
  (keys, name) = each(
    ("\x1bb", "Walking Xdistance"),
    ("\x01\x1bf", "WalkingX distance"),
    ("\x01\x1bd", "X distance"),
    ("\x1b\x7f", "Walking X"),
    ("\x1b[D", "Walking distancXe"),
    ("\x1bOH", "XWalking distance"),
    ("\x1b[1;3D", "Walking Xdistance"),
    ("\x1b[H\x1b[3~", "Xalking distance"),
    ("\x1b[15~", "Walking distanceX"),
    ("\x1b[200~ in m\x1b[201~", "Walking distance in mX"),
  )

  split = each(0..keys.size)
  renamed = after_sending(["jjr{keys[..split]}", "{keys[split..]}X\r"], 20ms)
  expect renamed.files["heart.json"] == heart_json.replace("Walking distance", name)

  ignored = after_sending([keys[..split], keys[split..]], 20ms)
  expect ignored.files["heart.json"] == heart_json and ignored.screen.contains("Q1 passes")
}

test "a save that failed is tried again, and its warning stays up until then" {
  run_as_written()
  Fs.free_bytes = 0
  Stdin.after(1s, "aA\r")
  Stdin.after(4s, "q")
  expect run_with(() => {
    expect screen_text().contains("Not saved")
    Fs.free_bytes = 1_000_000
    _ = tasks.sleep(1s)
    expect saved_sketch() == "A" and not screen_text().contains("Not saved")
  }) == 0
}

test "what another program saves during a run is kept, and she's told" {
  run_as_written()
  Stdin.after(1s, "aA\r")
  Stdin.after(3s, "aB\r")
  Stdin.after(4s, "q")
  expect run_with(() => { put_file("plan.json", "theirs") }) == 1
  expect Fs.files["plan.json"] == "theirs" and saved_sketch("plan.json.unsaved-1") == "A B"
  expect Stdout.out.contains("Not saved") and Stdout.out.contains(".unsaved file")
  expect was_logged("another program has changed the file")
}

// Adds a question to the heart example, and runs main while the example's text is put back.
fn run_with_heart_put_back() -> u8 {
  Stdin.after(1s, "aBleeding\r")
  run_with(() => {
    expect Fs.files["heart.json"] != heart_json
    put_file("heart.json", heart_json)
  })
}

test "a plan whose file is replaced is kept beside it when the terminal closes" {
  start_with_heart()
  Signals.after(3s, :hup)
  _ = run_with_heart_put_back()
  expect Signals.exit_signal == :hup and Fs.files["heart.json"] == heart_json
  expect Fs.files.has("heart.json.unsaved-1")
  expect plan_format.decode(Fs.files["heart.json.unsaved-1"]).outline.size() == 8
  expect printed_procedure("heart.json.unsaved-1").contains("Bleeding")

  Stdin.after(3s, "q")
  expect run_with(() => {
    expect screen_text().contains("heart.json.unsaved-1 is beside")
  }) == 0
}

test "unsaved work passes over a file and a link that have its name" {
  start_with_heart()
  put_file("heart.json.unsaved-1", "other text")
  file_details.make_symlink("missing.txt", "heart.json.unsaved-2")
  Stdin.after(3s, "q")
  expect run_with_heart_put_back() == 1
  expect saved_sketch("heart.json.unsaved-3").contains("Bleeding")
  expect was_logged("heart.json.unsaved-3")
  expect Fs.files["heart.json.unsaved-1"] == "other text" and not io.exists("missing.txt")
  expect file_details.link_target("heart.json.unsaved-2") == "missing.txt"
}

test "a plan whose folder is removed is printed, and one that's left alone makes no second file" {
  run_as_written()
  Env.arguments = ["plans/heart.json"]
  put_file("plans/heart.json", heart_json)
  Stdin.after(1s, "aBleeding\r")
  Stdin.after(3s, "q")
  if each(true, false) {
    expect run_with(() => {
      io.remove_tree("plans") catch e { panic("{e}") }
    }) == 1

    expect Stdout.out.contains(`"name": "Bleeding"`) and Fs.files.is_empty()
    expect was_logged("it's printed above")
  } else {
    expect run() == 0 and Fs.files.keys() == ["plans/heart.json"]
  }
}

// What can happen to the plan's file so that it can't be saved, though its folder can be written.
type Mishap = replaced | replaced_by_folder | made_read_only | linked_to_missing_folder

fn suffer(mishap: Mishap) {
  {
    match mishap {
      :replaced => io.save("plan.json", "theirs")
      :replaced_by_folder => {
        io.remove("plan.json")
        io.make_folders("plan.json")
      }
      :made_read_only => file_details.chmod("plan.json", 0o444)
      :linked_to_missing_folder => {
        io.remove("plan.json")
        file_details.make_symlink("gone/plan.json", "plan.json")
      }
    }
  } catch e {
    panic("{e}")
  }
}

test "however a run ends and its save fails, its last plan is in a file" {
  run_as_written()
  set_time_limit(120s)
  mishap = each(Mishap.all)
  Stdin.after(1s, "aA\r")

  // The last edit comes long before the end, or too late for the save that follows an edit.
  Stdin.after(each(3s, 4s), "aB\r")
  signal: SignalKind? = each(none, :hup, :term, :int, :quit)
  if signal is some(sent) {
    Signals.after(4010ms, sent)
  } else {
    keys = each("q", ctrl_c, "")
    if keys == "" { Stdin.stays_open = false } else { Stdin.after(4010ms, keys) }
  }

  expect run_with(() => suffer(mishap)) == 1

  expect Signals.exit_signal == signal
  expect Fs.files.has("plan.json.unsaved-1") and saved_sketch("plan.json.unsaved-1") == "A B"
}

// Standard output that takes nothing from `frozen_at` on. A write that can't wait would block the
// program until it's killed, so by then the plan with `sketch` has to be in a file.
// If it `takes_part`, as a terminal that fills up does, it sticks in the middle of a draw.
type FreezingStdout { frozen_at: MonotonicTime, takes_part: Bool, sketch: Text }

fn FreezingStdout.check_before_blocking(self) {
  if Clock.monotonic() >= @frozen_at { expect is_in_a_file(@sketch) }
}

FreezingStdout is Stdout {
  fn write(self, data: [u8]) {
    @check_before_blocking()
    Stdout.write(data)
  }

  fn flush(self) -> Stdout.flush {
    @check_before_blocking()
    Stdout.flush()
  }

  fn write_unbuffered(self, data: [u8], more_ms: Int) -> Stdout.write_unbuffered {
    if Clock.monotonic() < @frozen_at { return Stdout.write_unbuffered(data, more_ms) }
    _ = tasks.sleep(forever)
    if not @takes_part or data.size < 2 { return :canceled }
    _ = tasks.uncanceled(forever, () => tasks.sleep(Duration.from_ms(more_ms)))
    :torn(1)
  }
}

fn is_in_a_file(sketch: Str) -> Bool {
  Fs.files.any(
    (_, contents) => { to_sketch(plan_format.decode(contents).outline) == sketch } catch _ { false }
  )
}

test "nothing blocks on a frozen terminal until the last plan is in a file" {
  run_as_written()
  set_time_limit(120s)
  mishap = each(Mishap.all)
  Stdin.after(1s, "aA\r")

  // She goes on typing, or tries to quit or suspend it, before she gives up and sends the signal.
  (typed, sketch) = each(("", "A"), ("???", "A"), ("aB\r", "A B"))
  Stdin.after(3s, typed)
  Stdin.after(4s, each("", "q", ctrl_c, ctrl_z))
  Terminal.after(4500ms, 100, 30)
  Signals.after(5s, each(:hup, :term, :int, :quit))

  // A shell's `kill` and `timeout` send SIGCONT too, at which the screen is set up again.
  if each(false, true) { Signals.after(4900ms, :cont) }
  frozen_at = Clock.monotonic() + 2500ms
  with Stdout = FreezingStdout { frozen_at, takes_part: each(false, true), sketch } {
    _ = run_with(() => suffer(mishap))
  }

  expect saved_sketch("plan.json.unsaved-1") == sketch
}

// Checks that the program has left the full screen by the time that it stops.
type WatchedTerminal {}

WatchedTerminal is Terminal {
  forward is_terminal, size, set_exit_sequence, redirect_output, restore_output

  fn set_input_mode(self, mode: InputMode) -> Terminal.set_input_mode {
    if mode is :stopped { expect Stdout.out.contains("\x1b[?1049l") }
    Terminal.set_input_mode(mode)
  }
}

test "Ctrl-Z gives the shell its screen back, and the table is drawn again afterward" {
  start_with_heart()
  Stdin.after(1s, ctrl_z)
  Signals.after(1100ms, :cont)  // as `fg` sends
  Stdin.after(3s, "q")
  with Terminal = WatchedTerminal {} {
    expect run_with(() => {
      expect Stdout.out.utf8_lossy().count("\x1b[?1049h") == 2
      expect screen_text().contains("Q1 passes")
    }) == 0
  }
}

type Occupant = file | empty_file | folder | link_to_file | link_to_nothing | link_to_loop
type Occupants = List<Occupant?> where it.size <= 12

fn occupy(name: Path, occupant: Occupant) {
  match occupant {
    :file => io.save(name, "other text")
    :empty_file => io.save(name, "")
    :folder => io.make_folders(name)
    :link_to_file => file_details.make_symlink("notes.txt", name)
    :link_to_nothing => file_details.make_symlink("missing.txt", name)
    :link_to_loop => file_details.make_symlink("loop", name)
  }
}

test "unsaved work takes the lowest free number, and writes over nothing" (occupants: Occupants) {
  run_as_written()
  set_time_limit(120s)
  io.save("notes.txt", "my notes")
  file_details.make_symlink("loop", "loop")
  for at, place in occupants {
    if place is some(occupant) { occupy("./plan.json.unsaved-{at + 1}", occupant) }
  }

  var expected = copy Fs.files
  Stdin.after(1s, "aA\r")
  Stdin.after(3s, "q")
  expect run_with(() => { put_file("plan.json", "theirs") }) == 1

  name = "plan.json.unsaved-{(occupants.find(none) else occupants.size) + 1}"
  expect Fs.files.has(name) and saved_sketch(name) == "A"
  expect was_logged(name)
  expected["plan.json"] = copy "theirs".bytes
  expected[name] = Fs.files[name]
  expect Fs.files == expected
}

test "the first message names an .unsaved-1 of any kind, which a run then leaves alone" {
  run_as_written()
  folder: Path = "./{"a long name ".repeat(15)}"
  io.make_folders(folder)
  Env.arguments = ["{folder.display()}/plan.json"]
  if each(true, false) { io.save("{folder}/plan.json", heart_json) }
  occupant = each(Occupant.all)
  occupy("{folder}/plan.json.unsaved-1", occupant)
  before = io.stat_no_follow("{folder}/plan.json.unsaved-1")

  Stdin.after(3s, "aA\rq")
  expect run_with(() => {
    expect screen_text().contains("\nplan.json.unsaved-1 is beside")
  }) == 0

  expect io.stat_no_follow("{folder}/plan.json.unsaved-1") == before
}

test "no unsaved work is mentioned without an .unsaved-1, or by --print" {
  start_with_heart()
  put_file("heart.json.unsaved-2", heart_json)
  Stdin.after(3s, "q")
  expect run_with(() => { expect screen_text().contains("Q1 passes") }) == 0

  put_file("heart.json.unsaved-1", heart_json)
  expect not printed_procedure("heart.json").contains("unsaved") and Log.lines.is_empty()
}

test "a plan whose file is removed after the last edit is written again" {
  run_as_written()
  Stdin.after(1s, "aA\r")
  Stdin.after(3s, each("q", ctrl_c))
  _ = run_with(() => {
    io.remove("plan.json") catch _ { panic("it can't be removed") }
  })

  expect Fs.files.has("plan.json") and saved_sketch() == "A"
}

test "a plan whose file is replaced after the last edit is kept, and she's told" {
  run_as_written()
  Stdin.after(1s, "aA\r")
  Stdin.after(3s, "q")
  expect run_with(() => { put_file("plan.json", "theirs") }) == 1
  expect Fs.files["plan.json"] == "theirs" and saved_sketch("plan.json.unsaved-1") == "A"
  expect not Stdout.out.contains(`"name": "A"`)
  expect was_logged("another program has changed the file")
}

test "a run that makes no edit makes no file, and doesn't mind another's" {
  run_as_written()
  Stdin.after(1s, "q")
  expect run() == 0 and not Fs.files.has("plan.json")

  Stdin.after(3s, "q")
  expect run_with(() => { put_file("plan.json", "theirs") }) == 0
  expect Fs.files["plan.json"] == "theirs"
}

test "a disk that fills after the last save is no cause for alarm" {
  run_as_written()
  Stdin.after(1s, "aA\r")
  Stdin.after(3s, "q")
  expect run_with(() => { Fs.free_bytes = 0 }) == 0 and saved_sketch() == "A"
}

test "a plan that can't be read isn't taken for a new one" {
  run_as_written()
  io.make_folders("plan.json")
  expect run() == 1 and was_logged("can't read the plan")
}

test "a file that isn't a plan is left alone" {
  run_as_written()
  put_file("plan.json", "shopping list")
  expect run() == 1 and Fs.files["plan.json"] == "shopping list"
  expect was_logged("doesn't hold a plan")
}

test "a run with no terminal says so" {
  Terminal.attached = false
  expect run() == 1 and was_logged("can't use the terminal")
}

test "w writes the procedure that --print prints" {
  run_as_written()
  Stdin.after(1s, "aA\rcB\rpwq")
  expect run() == 0
  expect Fs.files["procedure.txt"].contains(`4. If Q1 passes, test Q2, "B", at 1/20 (0.05)`)
  expect printed_procedure("plan.json") == io.read_text("procedure.txt")
}

test "a typed starting allowance reaches the file, the next run and the procedure" {
  run_as_written()
  (typed, saved, half) = each(("2.5%", "0.025", "1/80 (0.0125)"), ("1/3", "1/3", "1/6 (just over"))
  Stdin.after(1s, "aA\raB\rA{typed}\rq")
  expect run() == 0 and Fs.files["plan.json"].contains("\"starting_allowance\": \"{saved}\"")

  Stdin.after(1s, "pwq")
  expect run() == 0 and Fs.files["procedure.txt"].contains("Test Q2, \"B\", at {half}")
  expect printed_procedure("plan.json") == io.read_text("procedure.txt")
}

test "a typed allowance reaches the procedure, the file and the next run, as parts" {
  start_with_heart()
  Stdin.after(1s, "jjj=3e-2\rq")
  expect run() == 0
  expect saved_sketch("heart.json")
    == "Survival*4 -Hospital stays --Walking distance -Quality of life*3 --Fatigue --Sleep Stroke"

  expect printed_procedure("heart.json")
    .contains(`test Q4, "Quality of life", at 3/100 (0.03), which is 3/4 of Q1's`)

  Stdin.after(3s, "q")
  expect run_with(() => {
    expect screen_text().contains("1 of 4    1/100") and screen_text().contains("3 of 4    3/100")
  }) == 0
}

test "rules reach the procedure, the file and the next run, and a misspelled one is refused" {
  start_with_heart()
  Stdin.after(1s, "ffjfjjjfpwq")
  expect run() == 0
  written = io.read_text("procedure.txt")
  expect written.count("has the rule") == 3 and printed_procedure("heart.json") == written
  expect written.contains(`top level, Q1 (4 parts) and Q7 (1 part), has the rule "share"`)
  expect written.contains(`Q1's children, Q2 (1 part) and Q4 (1 part), has the rule "next"`)
  expect written.contains(`Q4's children, Q5 (1 part) and Q6 (1 part), has the rule "next"`)

  Stdin.after(3s, "0.9\rpwyq")
  expect run_with(() => { expect screen_text().contains("7 of 7      6 of 7") }) == 0
  expect saved_sketch("heart.json").starts_with(":share Survival*4:next")
  expect Fs.files["heart.json"].contains(`"0.9"`)
  expect Fs.files["procedure.txt"] == written and printed_procedure("heart.json") == written

  misspelled = Fs.files["heart.json"].replace(each("share", "next"), "shear")
  Fs.files["heart.json"] = misspelled
  expect run() == 1 and Fs.files["heart.json"] == misspelled
  expect Log.lines.any(line => line.contains("doesn't hold a plan") and line.contains("_rule"))
}

test "a plan from before there were rules prints what it did, until a family of two hands on" {
  start_with_heart()
  before = """
    1. The starting allowance for false positives is 1/20 (0.05).
    2. A question passes only if a step below tests it, and its p-value is at or below the exact fraction that it is tested at.
    3. Test Q1, "Survival", at 1/25 (0.04), which is 4/5 of the starting allowance.
    4. If Q1 passes, test Q2, "Hospital stays", at 1/50 (0.02), which is 1/2 of Q1's allowance.
    5. If Q2 passes, test Q3, "Walking distance", at 1/50 (0.02), which is all of Q2's allowance.
    6. If Q1 passes, test Q4, "Quality of life", at 1/50 (0.02), which is 1/2 of Q1's allowance.
    7. If Q4 passes, test Q5, "Fatigue", at 1/100 (0.01), which is 1/2 of Q4's allowance.
    8. If Q4 passes, test Q6, "Sleep", at 1/100 (0.01), which is 1/2 of Q4's allowance.
    9. Test Q7, "Stroke", at 1/100 (0.01), which is 1/5 of the starting allowance.
    10. A question that does not pass hands nothing down, and no question beneath it is tested.

    """

  expect printed_procedure("heart.json") == before
  Stdin.after(3s, each("jjfq", "fffq"))
  expect run_with(() => { expect screen_text().contains("6 of 7      1 of 7") }) == 0
  expect printed_procedure("heart.json") == before
}

test "w only replaces a file after a yes" {
  run_as_written()
  Env.arguments = ["plan.json", "--out", "notes.txt"]
  put_file("notes.txt", "my notes")
  Stdin.after(1s, "pwnq")
  expect run() == 0 and Fs.files["notes.txt"] == "my notes"

  Stdin.after(1s, "pwyq")
  expect run() == 0 and Fs.files["notes.txt"].starts_with("1. The starting allowance")
}

test "the procedure never replaces the plan" {
  run_as_written()
  Env.arguments = ["plan.json", "--out", "./plan.json"]
  Stdin.after(1s, "aA\r")
  Stdin.after(2s, "pwy")
  Stdin.after(3s, "q")
  expect run() == 0 and saved_sketch() == "A" and Stdout.out.contains("that file is the plan")
}

test "the procedure never takes the name of a plan that's yet to be saved" {
  run_as_written()
  Env.arguments = ["plan.json", "--out", "./plan.json"]
  Stdin.after(1s, "pw")
  Stdin.after(2s, "paA\rq")
  expect run() == 0 and saved_sketch() == "A" and Stdout.out.contains("that file is the plan")
}

test "the procedure never takes, through a link, the name of a plan that's yet to be saved" {
  run_as_written()
  file_details.make_symlink("plan.json", "procedure.txt")
  Stdin.after(1s, "pwy")
  Stdin.after(2s, "paA\rq")
  expect run() == 0 and saved_sketch() == "A"
}

test "however the two names are linked, w leaves the plan a file of its own" {
  run_as_written()
  links: List<(Path, Path)> = each(
    [],
    [("procedure.txt", "plan.json")],
    [("procedure.txt", "other"), ("other", "plan.json")],
    [("plan.json", "procedure.txt")],
    [("plan.json", "other"), ("procedure.txt", "other")],
    [("plan.json", "other")],
    [("procedure.txt", "other")],
  )

  for (at, target) in links { file_details.make_symlink(target, at) }
  (first_keys, sketch) = each(("", "B"), ("aA\r", "A B"))
  Stdin.after(1s, first_keys)
  Stdin.after(2s, each("pwy", "pwywy", "pwn"))
  Stdin.after(3s, "paB\rq")
  expect run() == 0 and to_sketch(plan_format.decode(io.read("plan.json")).outline) == sketch
}

test "once the plan has a file, w follows a link to one that's missing" {
  run_as_written()
  file_details.make_symlink("protocol.txt", "procedure.txt")
  Stdin.after(1s, "aA\r")
  Stdin.after(2s, "pwyq")
  expect run() == 0 and Fs.files["protocol.txt"].starts_with("1. The starting allowance")
}

test "w doesn't follow a link to unsaved work, but does to other files" {
  start_with_heart()
  (target, is_spared): (Path, Bool) = each(
    ("heart.json.unsaved-1", true),
    ("other-plan.json.unsaved-12", true),
    ("heart.json.unsaved-notes", false),
    ("draft-1", false),
  )

  io.save(target, "my work")
  file_details.make_symlink(target, "between")
  file_details.make_symlink(each(target, "between"), "procedure.txt")
  Stdin.after(1s, "pwy")
  Stdin.after(2s, "q")
  expect run() == 0 and (io.read_text(target) == "my work") == is_spared
  expect Stdout.out.contains("leads to unsaved work") == is_spared
}

test "unsaved work is changed if it's opened as the plan, or named with --out" {
  start_with_heart()
  put_file("heart.json.unsaved-1", heart_json)
  Env.arguments = ["heart.json.unsaved-1"]
  Stdin.after(1s, "aBleeding\rq")
  expect run() == 0 and saved_sketch("heart.json.unsaved-1").contains("Bleeding")

  Env.arguments = ["heart.json", "--out", "heart.json.unsaved-1"]
  Stdin.after(1s, "pwyq")
  expect run() == 0 and Fs.files["heart.json.unsaved-1"].starts_with("1. The starting allowance")
}

test "a procedure that can't be written says so" {
  run_as_written()
  Fs.free_bytes = 0
  Stdin.after(1s, "pw")
  Stdin.after(2s, "q")
  expect run() == 0 and Stdout.out.contains("Not written")
}

test "there's nothing to print without a plan" {
  run_as_written()
  Env.arguments = ["plan.json", "--print"]
  expect run() == 1 and Stdout.out.is_empty()
}

test "--print with --out is refused" {
  start_with_heart()
  Env.arguments = ["heart.json", "--print", "--out", "x.txt"]
  expect run() == 2 and Stdout.out.is_empty() and not Fs.files.has("x.txt")
  expect was_logged("--out is for w")
}

test "a run that prints never ignores --out, however it's given and whatever the files hold" {
  run_as_written()
  plan_text: Str? = each(none, "shopping list", heart_json.utf8())
  if plan_text is some(text) { io.save("plan.json", text) }
  if each(true, false) { io.save("x.txt", "my notes") }
  before = copy Fs.files
  Env.arguments = each(
    ["--print", "--out", "x.txt", "plan.json"],
    ["--out=x.txt", "plan.json", "--print"],
    ["plan.json", "--out", "procedure.txt", "--print"],
  )

  expect run() == 2 and Stdout.out.is_empty() and Fs.files == before
  expect was_logged("--out is for w")
}

// All that a run could change about a file, a folder or a link.
data Found { stat: io.Stat?, mode: Int?, contents: List<u8> }

// Returns all that's on the disk, by its whole path.
fn whole_disk() -> Map<Text, Found> {
  var found = Map<Text, Found>()
  for entry in io.walk("/", below => below != "dev") {
    found["/{entry.name}"] = Found {
      // A folder's time changes with the names in it, which are listed themselves.
      stat: if entry.stat.kind == :folder { none } else { entry.stat },
      mode: file_details.metadata(entry.path, follow: false)?.mode,
      contents: if entry.stat.kind == :file { io.read(entry.path) } else { [] },
    }
  }

  found
}

// `given` is the name on the command line, and `file` is where that leads.
table PlanPlace | given: Str          | whole: Str            | file: Str {
  here          | "heart.json"        | "/here/heart.json"    | "/here/heart.json"
  new           | "new.json"          | "/here/new.json"      | "/here/new.json"
  elsewhere     | "/plans/heart.json" | "/plans/heart.json"   | "/plans/heart.json"
  linked        | "link.json"         | "/here/link.json"     | "/plans/heart.json"
  no_folder     | "gone/new.json"     | "/here/gone/new.json" | "/here/gone/new.json"
  not_a_plan    | "notes.txt"         | "/here/notes.txt"     | "/here/notes.txt"
}

table OutPlace | options: Str             | file: Str {
  usual        | ""                       | "/here/procedure.txt"
  new          | "--out /plans/steps.txt" | "/plans/steps.txt"
  taken        | "--out draft.txt"        | "/here/draft.txt"
  no_folder    | "--out gone/steps.txt"   | "/here/gone/steps.txt"
  printed      | "--print"                | ""
}

type Trouble = no_trouble | plan_replaced | disk_full
type End = quit | ctrl_c | hang_up

// Runs main among other people's files, and checks that it leaves nothing made or changed but the
// plan, a new .unsaved file beside it and the procedure's file.
fn check_what_is_left(place: PlanPlace, out: OutPlace, keys: Str, trouble: Trouble, end: End) {
  run_as_written()
  Env.vars["HOME"] = "/home/me"
  Env.arguments = "{place.given} {out.options}".words().map(word => "{word}")
  for name in ["heart.json", "/plans/heart.json"] { put_file(name, heart_json) }
  for name in ["notes.txt", "draft.txt", "heart.json.unsaved-1", "/home/me/notes", "/tmp/notes"] {
    put_file(name, "other text")
  }

  file_details.make_symlink("/plans/heart.json", "link.json")
  before = whole_disk()

  Stdin.after(1s, keys)
  Stdin.after(3s, keys)
  match end {
    :quit => Stdin.after(4s, "q")
    :ctrl_c => Stdin.after(4s, ctrl_c)
    :hang_up => Signals.after(4s, :hup)
  }

  _ = run_with(() => match trouble {
    :no_trouble => {}
    :plan_replaced => if place is not :no_folder {
      put_file(place.file.trim_prefix("/here/"), "theirs")
    }
    :disk_full => Fs.free_bytes = 0
  })

  after = whole_disk()
  for name in before.keys() + after.keys() {
    is_unsaved =
      not before.has(name) and name.strip_prefix("{place.whole}.unsaved-")?.to_u64() is not none
    if name != place.file and name != out.file and not is_unsaved {
      expect (name, after.get(name)) == (name, before.get(name))
    }
  }
}

test "a run leaves nothing made or changed but the plan, its .unsaved files and the procedure" {
  set_time_limit(120s)
  keys = "aBleeding\rpwyp"
  check_what_is_left(
    each(PlanPlace.all),
    each(OutPlace.all),
    keys,
    each(Trouble.all),
    each(End.all),
  )
}

test "no command leaves anything made or changed but the plan" {
  keys = "j{each(Command.all).key}{each("2", ".01")}\r??"
  check_what_is_left(:here, :usual, keys, :no_trouble, :ctrl_c)
}
