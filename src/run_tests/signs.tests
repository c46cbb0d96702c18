// A sign before a p-value.
import tasks
import /src/keys { escape }
import /src/main { run_with, screen_text, start_with_heart }
import /src/sketches { heart_json }

with main

test "a p-value that's typed as a bound is refused, and leaves the plan as it was" {
  start_with_heart()
  (down, bound, row) =
    each(("jj", "<0.001", "› Q3 │ └ Walking distance"), ("jjj", ">0.5", "› Q4 └ Quality of life"))
  Stdin.after(1s, "{down}{bound}\r")
  Stdin.after(2500ms, escape)
  Stdin.after(3s, "u")
  Stdin.after(5s, "q")
  expect run_with(() => {
    expect screen_text().contains(row) and screen_text().contains("p-value: {bound}")
    expect screen_text().contains("A bound can't be tested. Enter one number")
    _ = tasks.sleep(2s)
    expect screen_text().contains(row) and screen_text().contains("✓ 0.018")
    expect screen_text().contains("There's nothing to undo.")
  }) == 0

  expect Fs.files["heart.json"] == heart_json
}
