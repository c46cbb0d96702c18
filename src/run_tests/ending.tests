// Each way in which a run ends or is suspended, even on a frozen terminal.
import file_details
import io
import system { Stdout }
import tasks
import unix { InputMode, SignalKind, Terminal }
import /src/keys { ctrl_c, ctrl_z }
import /src/main { run, run_with, saved_sketch, screen_text, start_with_heart, was_logged }
import /src/plan_format
import /src/sketches { to_sketch }

with main

// What can happen to the plan's file so that it can't be saved, though its folder can be written.
type Mishap = replaced | replaced_by_folder | made_read_only | linked_to_missing_folder

fn suffer(mishap: Mishap) {
  {
    match mishap {
      :replaced => io.save("plan.json", "theirs")
      :replaced_by_folder => {
        io.remove("plan.json")
        io.make_folders("plan.json")
      }
      :made_read_only => file_details.chmod("plan.json", 0o444)
      :linked_to_missing_folder => {
        io.remove("plan.json")
        file_details.make_symlink("gone/plan.json", "plan.json")
      }
    }
  } catch e {
    panic("{e}")
  }
}

fn is_in_a_file(sketch: Str) -> Bool {
  Fs.files.any(
    (_, contents) => { to_sketch(plan_format.decode(contents).outline) == sketch } catch _ { false }
  )
}

// Standard output that takes nothing from `frozen_at` on. A write that can't wait would block the
// program until it's killed, so by then the plan with `sketch` has to be in a file.
// If it `takes_part`, as a terminal that fills up does, it sticks in the middle of a draw.
type FreezingStdout { frozen_at: MonotonicTime, takes_part: Bool, sketch: Text }

fn FreezingStdout.check_before_blocking(self) {
  if Clock.monotonic() >= @frozen_at { expect is_in_a_file(@sketch) }
}

FreezingStdout is Stdout {
  fn write(self, data: [u8]) {
    @check_before_blocking()
    Stdout.write(data)
  }

  fn flush(self) -> Stdout.flush {
    @check_before_blocking()
    Stdout.flush()
  }

  fn write_unbuffered(self, data: [u8], more_ms: Int) -> Stdout.write_unbuffered {
    if Clock.monotonic() < @frozen_at { return Stdout.write_unbuffered(data, more_ms) }
    _ = tasks.sleep(forever)
    if not @takes_part or data.size < 2 { return :canceled }
    _ = tasks.uncanceled(forever, () => tasks.sleep(Duration.from_ms(more_ms)))
    :torn(1)
  }
}

// Checks that the program has left the full screen by the time that it stops.
type WatchedTerminal {}

WatchedTerminal is Terminal {
  forward is_terminal, size, set_exit_sequence, redirect_output, restore_output

  fn set_input_mode(self, mode: InputMode) -> Terminal.set_input_mode {
    if mode is :stopped { expect Stdout.out.contains("\x1b[?1049l") }
    Terminal.set_input_mode(mode)
  }
}

test "q quits, the terminal is put back, and the next run carries on" {
  // If the q were lost, the program would rightly keep running.
  run_as_written()
  Stdin.after(1s, "aSurvival\r")
  Stdin.after(2s, "q")
  expect run() == 0 and Terminal.mode is :normal
  expect Stdout.out.contains("Survival")

  Stdin.after(1s, "cPain\rq")
  expect run() == 0 and saved_sketch() == "Survival -Pain"
}

test "Ctrl-C isn't a success, but the work is saved" {
  run_as_written()
  Stdin.after(1s, "aA\r{ctrl_c}")
  expect run() == 130 and saved_sketch() == "A"
}

test "the terminal is put back after SIGTERM, and the work is saved" {
  run_as_written()  // If the signal were lost, the program would rightly keep running.
  Stdin.after(900ms, "aA\r")
  Signals.after(1s, :term)
  _ = run()
  expect Terminal.mode is :normal and Signals.exit_signal == :term and saved_sketch() == "A"
}

test "a run with no terminal says so" {
  Terminal.attached = false
  expect run() == 1 and was_logged("can't use the terminal")
}

test "however a run ends and its save fails, its last plan is in a file" {
  run_as_written()
  set_time_limit(120s)
  mishap = each(Mishap.all)
  Stdin.after(1s, "aA\r")

  // The last edit comes long before the end, or too late for the save that follows an edit.
  Stdin.after(each(3s, 4s), "aB\r")
  signal: SignalKind? = each(none, :hup, :term, :int, :quit)
  if signal is some(sent) {
    Signals.after(4010ms, sent)
  } else {
    keys = each("q", ctrl_c, "")
    if keys == "" { Stdin.stays_open = false } else { Stdin.after(4010ms, keys) }
  }

  expect run_with(() => suffer(mishap)) == 1

  expect Signals.exit_signal == signal
  expect Fs.files.has("plan.json.unsaved-1") and saved_sketch("plan.json.unsaved-1") == "A B"
}

test "nothing blocks on a frozen terminal until the last plan is in a file" {
  run_as_written()
  set_time_limit(120s)
  mishap = each(Mishap.all)
  Stdin.after(1s, "aA\r")

  // She goes on typing, or tries to quit or suspend it, before she gives up and sends the signal.
  (typed, sketch) = each(("", "A"), ("???", "A"), ("aB\r", "A B"))
  Stdin.after(3s, typed)
  Stdin.after(4s, each("", "q", ctrl_c, ctrl_z))
  Terminal.after(4500ms, 100, 30)
  Signals.after(5s, each(:hup, :term, :int, :quit))

  // A shell's `kill` and `timeout` send SIGCONT too, at which the screen is set up again.
  if each(false, true) { Signals.after(4900ms, :cont) }
  frozen_at = Clock.monotonic() + 2500ms
  with Stdout = FreezingStdout { frozen_at, takes_part: each(false, true), sketch } {
    _ = run_with(() => suffer(mishap))
  }

  expect saved_sketch("plan.json.unsaved-1") == sketch
}

test "Ctrl-Z gives the shell its screen back, and the table is drawn again afterward" {
  start_with_heart()
  Stdin.after(1s, ctrl_z)
  Signals.after(1100ms, :cont)  // as `fg` sends
  Stdin.after(3s, "q")
  with Terminal = WatchedTerminal {} {
    expect run_with(() => {
      expect Stdout.out.utf8_lossy().count("\x1b[?1049h") == 2
      expect screen_text().contains("Q1 passes")
    }) == 0
  }
}

test "after Ctrl-Z and fg, a frozen terminal still doesn't hold up the last save" {
  run_as_written()
  Stdin.after(1s, "aA\r{ctrl_z}")
  Signals.after(1100ms, :cont)
  Stdin.after(3s, "aB\r")
  Signals.after(5s, :term)
  frozen_at = Clock.monotonic() + 2500ms
  with Stdout = FreezingStdout { frozen_at, takes_part: false, sketch: "A B" } {
    _ = run_with(() => suffer(:replaced))
  }

  expect saved_sketch("plan.json.unsaved-1") == "A B"
}
