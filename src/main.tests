// These tests run the real main on a fake terminal. Time is simulated, so waiting takes no time.
import file_details
import sockets { FakeSignals }
import system { FakeDisk, FakeEnv, FakeLog, FakeStdin, FakeStdout }
import tasks
import unix { FakeTerminal, InputMode, SignalKind, Terminal }
import extra/tui
import ./keys { ctrl_c, ctrl_z, escape }
import ./sketches { heart_json, to_sketch }

with main

test "q quits, the terminal is put back, and the next run carries on" {
  // If the q were lost, the program would rightly keep running.
  run_as_written()
  Stdin.after(1s, "aSurvival\r")
  Stdin.after(2s, "q")
  expect run() == 0 and Terminal.mode is :normal
  expect Stdout.out.contains("Survival")

  Stdin.after(1s, "cPain\rq")
  expect run() == 0 and saved_sketch() == "Survival -Pain"
}

test "Ctrl-C isn't a success, but the work is saved" {
  run_as_written()
  Stdin.after(1s, "aA\r{ctrl_c}")
  expect run() == 130 and saved_sketch() == "A"
}

test "the terminal is put back after SIGTERM, and the work is saved" {
  run_as_written()  // If the signal were lost, the program would rightly keep running.
  Stdin.after(900ms, "aA\r")
  Signals.after(1s, :term)
  _ = run()
  expect Terminal.mode is :normal and Signals.exit_signal == :term and saved_sketch() == "A"
}

test "a plan that can't be saved is warned of, and printed at the end" {
  run_as_written()
  Fs.free_bytes = 0
  Stdin.after(1s, "aA\r")
  Stdin.after(2s, "q")
  expect run() == 1
  expect Stdout.out.contains("Not saved") and Stdout.out.contains(`"name": "A"`)
}

test "a p-value that's typed as a bound is refused, and leaves the plan as it was" {
  start_with_heart()
  (down, bound, row) =
    each(("jj", "<0.001", "› Q3 │ └ Walking distance"), ("jjj", ">0.5", "› Q4 └ Quality of life"))
  Stdin.after(1s, "{down}{bound}\r")
  Stdin.after(2500ms, escape)
  Stdin.after(3s, "u")
  Stdin.after(5s, "q")
  expect run_with(() => {
    expect screen_text().contains(row) and screen_text().contains("p-value: {bound}")
    expect screen_text().contains("A bound can't be tested. Enter one number")
    _ = tasks.sleep(2s)
    expect screen_text().contains(row) and screen_text().contains("✓ 0.018")
    expect screen_text().contains("There's nothing to undo.")
  }) == 0

  expect Fs.files["heart.json"] == heart_json
}

test "a save that failed is tried again, and its warning stays up until then" {
  run_as_written()
  Fs.free_bytes = 0
  Stdin.after(1s, "aA\r")
  Stdin.after(4s, "q")
  expect run_with(() => {
    expect screen_text().contains("Not saved")
    Fs.free_bytes = 1_000_000
    _ = tasks.sleep(1s)
    expect saved_sketch() == "A" and not screen_text().contains("Not saved")
  }) == 0
}

test "what another program saves during a run is kept, and she's told" {
  run_as_written()
  Stdin.after(1s, "aA\r")
  Stdin.after(3s, "aB\r")
  Stdin.after(4s, "q")
  expect run_with(() => { put_file("plan.json", "theirs") }) == 1
  expect Fs.files["plan.json"] == "theirs" and saved_sketch("plan.json.unsaved-1") == "A B"
  expect Stdout.out.contains("Not saved") and Stdout.out.contains(".unsaved file")
  expect was_logged("another program has changed the file")
}

// What can happen to the plan's file so that it can't be saved, though its folder can be written.
type Mishap = replaced | replaced_by_folder | made_read_only | linked_to_missing_folder

fn suffer(mishap: Mishap) {
  {
    match mishap {
      :replaced => io.save("plan.json", "theirs")
      :replaced_by_folder => {
        io.remove("plan.json")
        io.make_folders("plan.json")
      }
      :made_read_only => file_details.chmod("plan.json", 0o444)
      :linked_to_missing_folder => {
        io.remove("plan.json")
        file_details.make_symlink("gone/plan.json", "plan.json")
      }
    }
  } catch e {
    panic("{e}")
  }
}

test "however a run ends and its save fails, its last plan is in a file" {
  run_as_written()
  set_time_limit(120s)
  mishap = each(Mishap.all)
  Stdin.after(1s, "aA\r")

  // The last edit comes long before the end, or too late for the save that follows an edit.
  Stdin.after(each(3s, 4s), "aB\r")
  signal: SignalKind? = each(none, :hup, :term, :int, :quit)
  if signal is some(sent) {
    Signals.after(4010ms, sent)
  } else {
    keys = each("q", ctrl_c, "")
    if keys == "" { Stdin.stays_open = false } else { Stdin.after(4010ms, keys) }
  }

  expect run_with(() => suffer(mishap)) == 1

  expect Signals.exit_signal == signal
  expect Fs.files.has("plan.json.unsaved-1") and saved_sketch("plan.json.unsaved-1") == "A B"
}

// Standard output that takes nothing from `frozen_at` on. A write that can't wait would block the
// program until it's killed, so by then the plan with `sketch` has to be in a file.
// If it `takes_part`, as a terminal that fills up does, it sticks in the middle of a draw.
type FreezingStdout { frozen_at: MonotonicTime, takes_part: Bool, sketch: Text }

fn FreezingStdout.check_before_blocking(self) {
  if Clock.monotonic() >= @frozen_at { expect is_in_a_file(@sketch) }
}

FreezingStdout is Stdout {
  fn write(self, data: [u8]) {
    @check_before_blocking()
    Stdout.write(data)
  }

  fn flush(self) -> Stdout.flush {
    @check_before_blocking()
    Stdout.flush()
  }

  fn write_unbuffered(self, data: [u8], more_ms: Int) -> Stdout.write_unbuffered {
    if Clock.monotonic() < @frozen_at { return Stdout.write_unbuffered(data, more_ms) }
    _ = tasks.sleep(forever)
    if not @takes_part or data.size < 2 { return :canceled }
    _ = tasks.uncanceled(forever, () => tasks.sleep(Duration.from_ms(more_ms)))
    :torn(1)
  }
}

fn is_in_a_file(sketch: Str) -> Bool {
  Fs.files.any(
    (_, contents) => { to_sketch(plan_format.decode(contents).outline) == sketch } catch _ { false }
  )
}

test "nothing blocks on a frozen terminal until the last plan is in a file" {
  run_as_written()
  set_time_limit(120s)
  mishap = each(Mishap.all)
  Stdin.after(1s, "aA\r")

  // She goes on typing, or tries to quit or suspend it, before she gives up and sends the signal.
  (typed, sketch) = each(("", "A"), ("???", "A"), ("aB\r", "A B"))
  Stdin.after(3s, typed)
  Stdin.after(4s, each("", "q", ctrl_c, ctrl_z))
  Terminal.after(4500ms, 100, 30)
  Signals.after(5s, each(:hup, :term, :int, :quit))

  // A shell's `kill` and `timeout` send SIGCONT too, at which the screen is set up again.
  if each(false, true) { Signals.after(4900ms, :cont) }
  frozen_at = Clock.monotonic() + 2500ms
  with Stdout = FreezingStdout { frozen_at, takes_part: each(false, true), sketch } {
    _ = run_with(() => suffer(mishap))
  }

  expect saved_sketch("plan.json.unsaved-1") == sketch
}

// Checks that the program has left the full screen by the time that it stops.
type WatchedTerminal {}

WatchedTerminal is Terminal {
  forward is_terminal, size, set_exit_sequence, redirect_output, restore_output

  fn set_input_mode(self, mode: InputMode) -> Terminal.set_input_mode {
    if mode is :stopped { expect Stdout.out.contains("\x1b[?1049l") }
    Terminal.set_input_mode(mode)
  }
}

test "Ctrl-Z gives the shell its screen back, and the table is drawn again afterward" {
  start_with_heart()
  Stdin.after(1s, ctrl_z)
  Signals.after(1100ms, :cont)  // as `fg` sends
  Stdin.after(3s, "q")
  with Terminal = WatchedTerminal {} {
    expect run_with(() => {
      expect Stdout.out.utf8_lossy().count("\x1b[?1049h") == 2
      expect screen_text().contains("Q1 passes")
    }) == 0
  }
}

test "a plan whose file is removed after the last edit is written again" {
  run_as_written()
  Stdin.after(1s, "aA\r")
  Stdin.after(3s, each("q", ctrl_c))
  _ = run_with(() => {
    io.remove("plan.json") catch _ { panic("it can't be removed") }
  })

  expect Fs.files.has("plan.json") and saved_sketch() == "A"
}

test "a plan whose file is replaced after the last edit is kept, and she's told" {
  run_as_written()
  Stdin.after(1s, "aA\r")
  Stdin.after(3s, "q")
  expect run_with(() => { put_file("plan.json", "theirs") }) == 1
  expect Fs.files["plan.json"] == "theirs" and saved_sketch("plan.json.unsaved-1") == "A"
  expect not Stdout.out.contains(`"name": "A"`)
  expect was_logged("another program has changed the file")
}

test "a run that makes no edit makes no file, and doesn't mind another's" {
  run_as_written()
  Stdin.after(1s, "q")
  expect run() == 0 and not Fs.files.has("plan.json")

  Stdin.after(3s, "q")
  expect run_with(() => { put_file("plan.json", "theirs") }) == 0
  expect Fs.files["plan.json"] == "theirs"
}

test "a disk that fills after the last save is no cause for alarm" {
  run_as_written()
  Stdin.after(1s, "aA\r")
  Stdin.after(3s, "q")
  expect run_with(() => { Fs.free_bytes = 0 }) == 0 and saved_sketch() == "A"
}

test "a plan that can't be read isn't taken for a new one" {
  run_as_written()
  io.make_folders("plan.json")
  expect run() == 1 and was_logged("can't read the plan")
}

test "a file that isn't a plan is left alone" {
  run_as_written()
  put_file("plan.json", "shopping list")
  expect run() == 1 and Fs.files["plan.json"] == "shopping list"
  expect was_logged("doesn't hold a plan")
}

test "a run with no terminal says so" {
  Terminal.attached = false
  expect run() == 1 and was_logged("can't use the terminal")
}
