// The .unsaved files, which keep a plan that can't be saved when a run ends.
import file_details
import io
import system { Stdout }
import /src/main {
  printed_procedure, put_file, run, run_with, saved_sketch, screen_text, start_with_heart,
  was_logged,
}
import /src/plan_format
import /src/sketches { heart_json }

with main

type Occupant = file | empty_file | folder | link_to_file | link_to_nothing | link_to_loop
type Occupants = List<Occupant?> where it.size <= 12

fn occupy(name: Path, occupant: Occupant) {
  match occupant {
    :file => io.save(name, "other text")
    :empty_file => io.save(name, "")
    :folder => io.make_folders(name)
    :link_to_file => file_details.make_symlink("notes.txt", name)
    :link_to_nothing => file_details.make_symlink("missing.txt", name)
    :link_to_loop => file_details.make_symlink("loop", name)
  }
}

// Adds a question to the heart example, and runs main while the example's text is put back.
fn run_with_heart_put_back() -> u8 {
  Stdin.after(1s, "aBleeding\r")
  run_with(() => {
    expect Fs.files["heart.json"] != heart_json
    put_file("heart.json", heart_json)
  })
}

test "a plan whose file is replaced is kept beside it when the terminal closes" {
  start_with_heart()
  Signals.after(3s, :hup)
  _ = run_with_heart_put_back()
  expect Signals.exit_signal == :hup and Fs.files["heart.json"] == heart_json
  expect Fs.files.has("heart.json.unsaved-1")
  expect plan_format.decode(Fs.files["heart.json.unsaved-1"]).outline.size() == 8
  expect printed_procedure("heart.json.unsaved-1").contains("Bleeding")

  Stdin.after(3s, "q")
  expect run_with(() => {
    expect screen_text().contains("heart.json.unsaved-1 is beside")
  }) == 0
}

test "unsaved work passes over a file and a link that have its name" {
  start_with_heart()
  put_file("heart.json.unsaved-1", "other text")
  file_details.make_symlink("missing.txt", "heart.json.unsaved-2")
  Stdin.after(3s, "q")
  expect run_with_heart_put_back() == 1
  expect saved_sketch("heart.json.unsaved-3").contains("Bleeding")
  expect was_logged("heart.json.unsaved-3")
  expect Fs.files["heart.json.unsaved-1"] == "other text" and not io.exists("missing.txt")
  expect file_details.link_target("heart.json.unsaved-2") == "missing.txt"
}

test "a plan whose folder is removed is printed, and one that's left alone makes no second file" {
  run_as_written()
  Env.arguments = ["plans/heart.json"]
  put_file("plans/heart.json", heart_json)
  Stdin.after(1s, "aBleeding\r")
  Stdin.after(3s, "q")
  if each(true, false) {
    expect run_with(() => {
      io.remove_tree("plans") catch e { panic("{e}") }
    }) == 1

    expect Stdout.out.contains(`"name": "Bleeding"`) and Fs.files.is_empty()
    expect was_logged("it's printed above")
  } else {
    expect run() == 0 and Fs.files.keys() == ["plans/heart.json"]
  }
}

test "unsaved work takes the lowest free number, and writes over nothing" (occupants: Occupants) {
  run_as_written()
  set_time_limit(120s)
  io.save("notes.txt", "my notes")
  file_details.make_symlink("loop", "loop")
  for at, place in occupants {
    if place is some(occupant) { occupy("./plan.json.unsaved-{at + 1}", occupant) }
  }

  var expected = copy Fs.files
  Stdin.after(1s, "aA\r")
  Stdin.after(3s, "q")
  expect run_with(() => { put_file("plan.json", "theirs") }) == 1

  name = "plan.json.unsaved-{(occupants.find(none) else occupants.size) + 1}"
  expect Fs.files.has(name) and saved_sketch(name) == "A"
  expect was_logged(name)
  expected["plan.json"] = copy "theirs".bytes
  expected[name] = Fs.files[name]
  expect Fs.files == expected
}

test "the first message names an .unsaved-1 of any kind, which a run then leaves alone" {
  run_as_written()
  folder: Path = "./{"a long name ".repeat(15)}"
  io.make_folders(folder)
  Env.arguments = ["{folder.display()}/plan.json"]
  if each(true, false) { io.save("{folder}/plan.json", heart_json) }
  occupant = each(Occupant.all)
  occupy("{folder}/plan.json.unsaved-1", occupant)
  before = io.stat_no_follow("{folder}/plan.json.unsaved-1")

  Stdin.after(3s, "aA\rq")
  expect run_with(() => {
    expect screen_text().contains("\nplan.json.unsaved-1 is beside")
  }) == 0

  expect io.stat_no_follow("{folder}/plan.json.unsaved-1") == before
}

test "no unsaved work is mentioned without an .unsaved-1, or by --print" {
  start_with_heart()
  put_file("heart.json.unsaved-2", heart_json)
  Stdin.after(3s, "q")
  expect run_with(() => { expect screen_text().contains("Q1 passes") }) == 0

  put_file("heart.json.unsaved-1", heart_json)
  expect not printed_procedure("heart.json").contains("unsaved") and Log.lines.is_empty()
}

test "unsaved work is changed if it's opened as the plan, or named with --out" {
  start_with_heart()
  put_file("heart.json.unsaved-1", heart_json)
  Env.arguments = ["heart.json.unsaved-1"]
  Stdin.after(1s, "aBleeding\rq")
  expect run() == 0 and saved_sketch("heart.json.unsaved-1").contains("Bleeding")

  Env.arguments = ["heart.json", "--out", "heart.json.unsaved-1"]
  Stdin.after(1s, "pwyq")
  expect run() == 0 and Fs.files["heart.json.unsaved-1"].starts_with("1. The starting allowance")
}
