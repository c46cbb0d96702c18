// What a run leaves on the disk.
import file_details
import io
import /src/commands { Command }
import /src/keys { ctrl_c }
import /src/main { put_file, run_with }
import /src/sketches { heart_json }

with main

// All that a run could change about a file, a folder or a link.
data Found { stat: io.Stat?, mode: Int?, contents: List<u8> }

// Returns all that's on the disk, by its whole path.
fn whole_disk() -> Map<Text, Found> {
  var found = Map<Text, Found>()
  for entry in io.walk("/", below => below != "dev") {
    found["/{entry.name}"] = Found {
      // A folder's time changes with the names in it, which are listed themselves.
      stat: if entry.stat.kind == :folder { none } else { entry.stat },
      mode: file_details.metadata(entry.path, follow: false)?.mode,
      contents: if entry.stat.kind == :file { io.read(entry.path) } else { [] },
    }
  }

  found
}

// `given` is the name on the command line, and `file` is where that leads.
table PlanPlace | given: Str          | whole: Str            | file: Str {
  here          | "heart.json"        | "/here/heart.json"    | "/here/heart.json"
  new           | "new.json"          | "/here/new.json"      | "/here/new.json"
  elsewhere     | "/plans/heart.json" | "/plans/heart.json"   | "/plans/heart.json"
  linked        | "link.json"         | "/here/link.json"     | "/plans/heart.json"
  no_folder     | "gone/new.json"     | "/here/gone/new.json" | "/here/gone/new.json"
  not_a_plan    | "notes.txt"         | "/here/notes.txt"     | "/here/notes.txt"
}

table OutPlace | options: Str             | file: Str {
  usual        | ""                       | "/here/procedure.txt"
  new          | "--out /plans/steps.txt" | "/plans/steps.txt"
  taken        | "--out draft.txt"        | "/here/draft.txt"
  no_folder    | "--out gone/steps.txt"   | "/here/gone/steps.txt"
  printed      | "--print"                | ""
}

type Trouble = no_trouble | plan_replaced | disk_full
type End = quit | ctrl_c | hang_up

// Runs main among other people's files, and checks that it leaves nothing made or changed but the
// plan, a new .unsaved file beside it and the procedure's file.
fn check_what_is_left(place: PlanPlace, out: OutPlace, keys: Str, trouble: Trouble, end: End) {
  run_as_written()
  Env.vars["HOME"] = "/home/me"
  Env.arguments = "{place.given} {out.options}".words().map(word => "{word}")
  for name in ["heart.json", "/plans/heart.json"] { put_file(name, heart_json) }
  for name in ["notes.txt", "draft.txt", "heart.json.unsaved-1", "/home/me/notes", "/tmp/notes"] {
    put_file(name, "other text")
  }

  file_details.make_symlink("/plans/heart.json", "link.json")
  before = whole_disk()

  Stdin.after(1s, keys)
  Stdin.after(3s, keys)
  match end {
    :quit => Stdin.after(4s, "q")
    :ctrl_c => Stdin.after(4s, ctrl_c)
    :hang_up => Signals.after(4s, :hup)
  }

  _ = run_with(() => match trouble {
    :no_trouble => {}
    :plan_replaced => if place is not :no_folder {
      put_file(place.file.trim_prefix("/here/"), "theirs")
    }
    :disk_full => Fs.free_bytes = 0
  })

  after = whole_disk()
  for name in before.keys() + after.keys() {
    is_unsaved =
      not before.has(name) and name.strip_prefix("{place.whole}.unsaved-")?.to_u64() is not none
    if name != place.file and name != out.file and not is_unsaved {
      expect (name, after.get(name)) == (name, before.get(name))
    }
  }
}

test "a run leaves nothing made or changed but the plan, its .unsaved files and the procedure" {
  set_time_limit(120s)
  keys = "aBleeding\rpwyp"
  check_what_is_left(
    each(PlanPlace.all),
    each(OutPlace.all),
    keys,
    each(Trouble.all),
    each(End.all),
  )
}

test "no command leaves anything made or changed but the plan" {
  keys = "j{each(Command.all).key}{each("2", ".01")}\r??"
  check_what_is_left(:here, :usual, keys, :no_trouble, :ctrl_c)
}
