// Opening the plan's file, and saving to it.
import io
import system { Stdout }
import tasks
import /src/keys { ctrl_c }
import /src/main { put_file, run, run_with, saved_sketch, screen_text, was_logged }

with main

test "a plan that can't be read isn't taken for a new one" {
  run_as_written()
  io.make_folders("plan.json")
  expect run() == 1 and was_logged("can't read the plan")
}

test "a file that isn't a plan is left alone" {
  run_as_written()
  put_file("plan.json", "shopping list")
  expect run() == 1 and Fs.files["plan.json"] == "shopping list"
  expect was_logged("doesn't hold a plan")
}

test "a run that makes no edit makes no file, and doesn't mind another's" {
  run_as_written()
  Stdin.after(1s, "q")
  expect run() == 0 and not Fs.files.has("plan.json")

  Stdin.after(3s, "q")
  expect run_with(() => { put_file("plan.json", "theirs") }) == 0
  expect Fs.files["plan.json"] == "theirs"
}

test "a plan that can't be saved is warned of, and printed at the end" {
  run_as_written()
  Fs.free_bytes = 0
  Stdin.after(1s, "aA\r")
  Stdin.after(2s, "q")
  expect run() == 1
  expect Stdout.out.contains("Not saved") and Stdout.out.contains(`"name": "A"`)
}

test "a save that failed is tried again, and its warning stays up until then" {
  run_as_written()
  Fs.free_bytes = 0
  Stdin.after(1s, "aA\r")
  Stdin.after(4s, "q")
  expect run_with(() => {
    expect screen_text().contains("Not saved")
    Fs.free_bytes = 1_000_000
    _ = tasks.sleep(1s)
    expect saved_sketch() == "A" and not screen_text().contains("Not saved")
  }) == 0
}

test "what another program saves during a run is kept, and she's told" {
  run_as_written()
  Stdin.after(1s, "aA\r")
  Stdin.after(3s, "aB\r")
  Stdin.after(4s, "q")
  expect run_with(() => { put_file("plan.json", "theirs") }) == 1
  expect Fs.files["plan.json"] == "theirs" and saved_sketch("plan.json.unsaved-1") == "A B"
  expect Stdout.out.contains("Not saved") and Stdout.out.contains(".unsaved file")
  expect was_logged("another program has changed the file")
}

test "a plan whose file is removed after the last edit is written again" {
  run_as_written()
  Stdin.after(1s, "aA\r")
  Stdin.after(3s, each("q", ctrl_c))
  _ = run_with(() => {
    io.remove("plan.json") catch _ { panic("it can't be removed") }
  })

  expect Fs.files.has("plan.json") and saved_sketch() == "A"
}

test "a plan whose file is replaced after the last edit is kept, and she's told" {
  run_as_written()
  Stdin.after(1s, "aA\r")
  Stdin.after(3s, "q")
  expect run_with(() => { put_file("plan.json", "theirs") }) == 1
  expect Fs.files["plan.json"] == "theirs" and saved_sketch("plan.json.unsaved-1") == "A"
  expect not Stdout.out.contains(`"name": "A"`)
  expect was_logged("another program has changed the file")
}

test "a disk that fills after the last save is no cause for alarm" {
  run_as_written()
  Stdin.after(1s, "aA\r")
  Stdin.after(3s, "q")
  expect run_with(() => { Fs.free_bytes = 0 }) == 0 and saved_sketch() == "A"
}
