import sim
import system { FakeDisk }
import tasks
import ./sketches { from_sketch, plan_of, to_sketch }

with Fs, Disk, FileInfo, FileControl = FakeDisk.new()

fn sketched(sketch: Str) -> Plan { plan_of(from_sketch(sketch), [""]) }

fn saved_sketch() -> Text { to_sketch(plan_format.decode(io.read("plan.json")).outline) }

fn saved_as(sketch: Str) -> PlanFile {
  var file = open("plan.json").0
  file.save(sketched(sketch))
  file
}

test "of two runs that save at the same time, one succeeds and the other is told" {
  _ = saved_as("Old")
  opened = open("plan.json").0
  results = tasks.map(["A", "B"], name => {
    var file = copy opened
    file.save(sketched(name)) catch problem { return problem.reason }
    "{name}"
  })

  expect results.sorted() == [saved_sketch(), "another program has changed the file"]
}

test "a file that has been removed is written again" {
  var file = saved_as("A")
  io.remove("plan.json")
  file.save(sketched("B"))
  expect saved_sketch() == "B"
}

test "a save that fails doesn't stop the next one" {
  var file = saved_as("A")
  simulate(
    () => for name in ["B", "C"] {
      file.save(sketched(name)) catch _ {}
    }
  )
  file.save(sketched("D"))
  expect saved_sketch() == "D"
}

test "a crash or a power cut leaves the old plan or the new one" {
  opened = saved_as("A")
  is_saved = simulate(() => sim.with_crashes(() => {
    var file = copy opened
    file.save(sketched("B")) catch _ { return false }
    true
  }))

  Disk.restart(Sim.below(9))
  expect saved_sketch() == "B" or (saved_sketch() == "A" and not is_saved)
}
