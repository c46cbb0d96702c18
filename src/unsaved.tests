import sim
import system { FakeDisk }
import tasks

with Fs, Disk, FileInfo, FileControl = FakeDisk.new()

test "runs that end at the same time each get a file of their own" {
  texts = ["A", "B", "C"]
  paths = tasks.map(texts, text => keep("plan.json", text))
  for at, path in paths { expect io.read_text(path) == texts[at] }
  expect Fs.files.keys().sorted() == [1, 2, 3].map(number => "plan.json.unsaved-{number}")
}

test "whatever fails, earlier work is left alone, and what's reported as kept is whole" {
  earlier = keep("plan.json", "earlier")
  kept = simulate(() => sim.with_crashes(() => some(keep("plan.json", "later")) catch _ { none }))
  Disk.restart(Sim.below(9))
  expect io.read_text(earlier) == "earlier"
  if kept is some(path) { expect io.read_text(path) == "later" }
}
