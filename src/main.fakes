// Runs the real main on a fake terminal and disk, for tests that say `with main`. Time is
// simulated, so waiting takes no time.
import sockets { FakeSignals }
import system { FakeDisk, FakeEnv, FakeLog, FakeStdin, FakeStdout }
import tasks
import unix { FakeTerminal, Terminal }
import extra/tui
import ./plan_format
import ./sketches { heart_json, to_sketch }

with Env = FakeEnv { vars: Map(), arguments: ["plan.json"] },
  Fs, Disk, FileInfo, FileControl = FakeDisk.new(),
  Log = FakeLog.new(),
  Signals = FakeSignals.new(),
  Stdin = FakeStdin { input: [], stays_open: true },
  Stdout, Console = FakeStdout.new(),
  Terminal = FakeTerminal.new()

// `main` is private, so other modules' tests start it through this.
pub fn run() -> u8 { main() }

// Runs the program, and does `meanwhile` two seconds in.
pub fn run_with(meanwhile: fn()) -> u8 {
  codes = tasks.map([true, false], is_main => {
    if is_main { return main() }
    _ = tasks.sleep(2s)
    meanwhile()
    u8(0)
  })

  codes[0]
}

pub fn start_with_heart() {
  run_as_written()
  Env.arguments = ["heart.json"]
  put_file("heart.json", heart_json)
}

// Writes a file as another program would.
pub fn put_file(name: Str, contents: [u8]) { Fs.files[name] = copy contents }

pub fn saved_sketch(name: Str = "plan.json") -> Text {
  to_sketch(plan_format.decode(Fs.files[name]).outline)
}

pub fn screen_text() -> Text {
  var screen = tui.Pane.new(80, 24, 0)
  _ = screen.push(Stdout.out)
  screen.frame(0).text()
}

pub fn was_logged(text: Str) -> Bool { Log.lines.any(line => line.contains(text)) }

// Returns all that --print prints for this plan. The next run has the arguments that the last had.
pub fn printed_procedure(name: Str) -> Text {
  Stdout.out.clear()
  arguments = replace(edit Env.arguments, [name, "--print"])
  expect main() == 0
  Env.arguments = arguments
  replace(edit Stdout.out, []).utf8_lossy()
}
