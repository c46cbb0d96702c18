// Writing the procedure with w, and printing it with --print.
import file_details
import io
import system { Stdout }
import tasks
import /src/keys { end, escape }
import /src/main {
  printed_procedure, put_file, run, run_with, saved_sketch, screen_text, start_with_heart,
  was_logged,
}
import /src/plan_format
import /src/sketches { heart_json, to_sketch }

with main

test "w writes the procedure that --print prints" {
  run_as_written()
  Stdin.after(1s, "aA\rcB\rpwq")
  expect run() == 0
  expect Fs.files["procedure.txt"].contains(`4. If Q1 passes, test Q2, "B", at 1/20 (0.05)`)
  expect printed_procedure("plan.json") == io.read_text("procedure.txt")
}

test "the example in README.md goes from opening a plan to its written procedure" {
  start_with_heart()
  Env.arguments = ["heart.json", "--out", "steps.txt"]
  Stdin.after(1s, "{end}L")
  Stdin.after(3s, "pwq")
  expect run_with(() => {
    expect screen_text().contains("› Q7 └ Stroke              1 of 3    1/60  0.01666…    ✓ 0.006")
    expect screen_text().contains("Hopeful loses Q3. Near miss gains Q1, Q2, Q3.")
  }) == 0

  written = io.read_text("steps.txt")
  expect written.contains(`9. If Q1 passes, test Q7, "Stroke", at 1/60 (just over 0.01666)`)
  expect printed_procedure("heart.json") == written
}

test "a typed starting allowance reaches the file, the next run and the procedure" {
  run_as_written()
  (typed, saved, half) = each(("2.5%", "0.025", "1/80 (0.0125)"), ("1/3", "1/3", "1/6 (just over"))
  Stdin.after(1s, "aA\raB\rA{typed}\rq")
  expect run() == 0 and Fs.files["plan.json"].contains("\"starting_allowance\": \"{saved}\"")

  Stdin.after(1s, "pwq")
  expect run() == 0 and Fs.files["procedure.txt"].contains("Test Q2, \"B\", at {half}")
  expect printed_procedure("plan.json") == io.read_text("procedure.txt")
}

test "a typed allowance reaches the procedure, the file and the next run, as parts" {
  start_with_heart()
  Stdin.after(1s, "jjj=3e-2\rq")
  expect run() == 0
  expect saved_sketch("heart.json")
    == "Survival*4 -Hospital stays --Walking distance -Quality of life*3 --Fatigue --Sleep Stroke"

  expect printed_procedure("heart.json")
    .contains(`test Q4, "Quality of life", at 3/100 (0.03), which is 3/4 of Q1's`)

  Stdin.after(3s, "q")
  expect run_with(() => {
    expect screen_text().contains("1 of 4    1/100") and screen_text().contains("3 of 4    3/100")
  }) == 0
}

test "rules reach the procedure, the file and the next run, and a misspelled one is refused" {
  start_with_heart()
  Stdin.after(1s, "ffjfjjjfpwq")
  expect run() == 0
  written = io.read_text("procedure.txt")
  expect written.count("has the rule") == 3 and printed_procedure("heart.json") == written
  expect written.contains(`top level, Q1 (4 parts) and Q7 (1 part), has the rule "share"`)
  expect written.contains(`Q1's children, Q2 (1 part) and Q4 (1 part), has the rule "next"`)
  expect written.contains(`Q4's children, Q5 (1 part) and Q6 (1 part), has the rule "next"`)

  Stdin.after(3s, "0.9\rpwyq")
  expect run_with(() => { expect screen_text().contains("7 of 7      6 of 7") }) == 0
  expect saved_sketch("heart.json").starts_with(":share Survival*4:next")
  expect Fs.files["heart.json"].contains(`"0.9"`)
  expect Fs.files["procedure.txt"] == written and printed_procedure("heart.json") == written

  misspelled = Fs.files["heart.json"].replace(each("share", "next"), "shear")
  Fs.files["heart.json"] = misspelled
  expect run() == 1 and Fs.files["heart.json"] == misspelled
  expect Log.lines.any(line => line.contains("doesn't hold a plan") and line.contains("_rule"))
}

test "a plan from before there were rules prints what it did, until a family of two hands on" {
  start_with_heart()
  before = """
    1. The starting allowance for false positives is 1/20 (0.05).
    2. A question passes only if a step below tests it, and its p-value is at or below the exact fraction that it is tested at.
    3. Test Q1, "Survival", at 1/25 (0.04), which is 4/5 of the starting allowance.
    4. If Q1 passes, test Q2, "Hospital stays", at 1/50 (0.02), which is 1/2 of Q1's allowance.
    5. If Q2 passes, test Q3, "Walking distance", at 1/50 (0.02), which is all of Q2's allowance.
    6. If Q1 passes, test Q4, "Quality of life", at 1/50 (0.02), which is 1/2 of Q1's allowance.
    7. If Q4 passes, test Q5, "Fatigue", at 1/100 (0.01), which is 1/2 of Q4's allowance.
    8. If Q4 passes, test Q6, "Sleep", at 1/100 (0.01), which is 1/2 of Q4's allowance.
    9. Test Q7, "Stroke", at 1/100 (0.01), which is 1/5 of the starting allowance.
    10. A question that does not pass hands nothing down, and no question beneath it is tested.

    """

  expect printed_procedure("heart.json") == before
  Stdin.after(3s, each("jjfq", "fffq"))
  expect run_with(() => { expect screen_text().contains("6 of 7      1 of 7") }) == 0
  expect printed_procedure("heart.json") == before
}

test "w only replaces a file after a yes" {
  run_as_written()
  Env.arguments = ["plan.json", "--out", "notes.txt"]
  put_file("notes.txt", "my notes")
  Stdin.after(1s, "pwnq")
  expect run() == 0 and Fs.files["notes.txt"] == "my notes"

  Stdin.after(1s, "pwyq")
  expect run() == 0 and Fs.files["notes.txt"].starts_with("1. The starting allowance")
}

test "a second w asks first, and Esc closes that question and leaves the procedure showing" {
  start_with_heart()
  Stdin.after(1s, "pw")
  Stdin.after(2500ms, "w")
  Stdin.after(3500ms, escape)
  Stdin.after(5s, "q")
  expect run_with(() => {
    expect screen_text().contains("Wrote the procedure to procedure.txt.")
    _ = tasks.sleep(1s)
    expect screen_text().contains("Replace the file?")
    expect screen_text().contains("procedure.txt is already there.")
    _ = tasks.sleep(1s)
    expect not screen_text().contains("Replace the file?")
    expect screen_text().contains("1. The starting allowance")
  }) == 0
}

test "the procedure never replaces the plan" {
  run_as_written()
  Env.arguments = ["plan.json", "--out", "./plan.json"]
  Stdin.after(1s, "aA\r")
  Stdin.after(2s, "pwy")
  Stdin.after(3s, "q")
  expect run() == 0 and saved_sketch() == "A" and Stdout.out.contains("that file is the plan")
}

test "the procedure never takes the name of a plan that's yet to be saved" {
  run_as_written()
  Env.arguments = ["plan.json", "--out", "./plan.json"]
  Stdin.after(1s, "pw")
  Stdin.after(2s, "paA\rq")
  expect run() == 0 and saved_sketch() == "A" and Stdout.out.contains("that file is the plan")
}

test "the procedure never takes, through a link, the name of a plan that's yet to be saved" {
  run_as_written()
  file_details.make_symlink("plan.json", "procedure.txt")
  Stdin.after(1s, "pwy")
  Stdin.after(2s, "paA\rq")
  expect run() == 0 and saved_sketch() == "A"
}

test "however the two names are linked, w leaves the plan a file of its own" {
  run_as_written()
  links: List<(Path, Path)> = each(
    [],
    [("procedure.txt", "plan.json")],
    [("procedure.txt", "other"), ("other", "plan.json")],
    [("plan.json", "procedure.txt")],
    [("plan.json", "other"), ("procedure.txt", "other")],
    [("plan.json", "other")],
    [("procedure.txt", "other")],
  )

  for (at, target) in links { file_details.make_symlink(target, at) }
  (first_keys, sketch) = each(("", "B"), ("aA\r", "A B"))
  Stdin.after(1s, first_keys)
  Stdin.after(2s, each("pwy", "pwywy", "pwn"))
  Stdin.after(3s, "paB\rq")
  expect run() == 0 and to_sketch(plan_format.decode(io.read("plan.json")).outline) == sketch
}

test "once the plan has a file, w follows a link to one that's missing" {
  run_as_written()
  file_details.make_symlink("protocol.txt", "procedure.txt")
  Stdin.after(1s, "aA\r")
  Stdin.after(2s, "pwyq")
  expect run() == 0 and Fs.files["protocol.txt"].starts_with("1. The starting allowance")
}

test "w doesn't follow a link to unsaved work, but does to other files" {
  start_with_heart()
  (target, is_spared): (Path, Bool) = each(
    ("heart.json.unsaved-1", true),
    ("other-plan.json.unsaved-12", true),
    ("heart.json.unsaved-notes", false),
    ("draft-1", false),
  )

  io.save(target, "my work")
  file_details.make_symlink(target, "between")
  file_details.make_symlink(each(target, "between"), "procedure.txt")
  Stdin.after(1s, "pwy")
  Stdin.after(2s, "q")
  expect run() == 0 and (io.read_text(target) == "my work") == is_spared
  expect Stdout.out.contains("leads to unsaved work") == is_spared
}

test "a procedure that can't be written says so" {
  run_as_written()
  Fs.free_bytes = 0
  Stdin.after(1s, "pw")
  Stdin.after(2s, "q")
  expect run() == 0 and Stdout.out.contains("Not written")
}

test "a plan that's been emptied prints the three sentences that every procedure has" {
  run_as_written()
  Stdin.after(1s, "aA\rd")
  Stdin.after(3s, "q")
  expect run_with(() => {
    expect screen_text().contains("Press a to add the first question.")
  }) == 0

  expect printed_procedure("plan.json") == """
    1. The starting allowance for false positives is 1/20 (0.05).
    2. A question passes only if a step below tests it, and its p-value is at or below the exact fraction that it is tested at.
    3. A question that does not pass hands nothing down, and no question beneath it is tested.

    """
}

test "there's nothing to print without a plan" {
  run_as_written()
  Env.arguments = ["plan.json", "--print"]
  expect run() == 1 and Stdout.out.is_empty()
}

test "--print with --out is refused" {
  start_with_heart()
  Env.arguments = ["heart.json", "--print", "--out", "x.txt"]
  expect run() == 2 and Stdout.out.is_empty() and not Fs.files.has("x.txt")
  expect was_logged("--out is for w")
}

test "a run that prints never ignores --out, however it's given and whatever the files hold" {
  run_as_written()
  plan_text: Str? = each(none, "shopping list", heart_json.utf8())
  if plan_text is some(text) { io.save("plan.json", text) }
  if each(true, false) { io.save("x.txt", "my notes") }
  before = copy Fs.files
  Env.arguments = each(
    ["--print", "--out", "x.txt", "plan.json"],
    ["--out=x.txt", "plan.json", "--print"],
    ["plan.json", "--out", "procedure.txt", "--print"],
  )

  expect run() == 2 and Stdout.out.is_empty() and Fs.files == before
  expect was_logged("--out is for w")
}
