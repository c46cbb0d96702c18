// Esc, and the keys that a terminal begins with an Esc.
import system { Stdout }
import /src/keys { ctrl_c }
import /src/main {
  printed_procedure, put_file, run, run_with, saved_sketch, screen_text, start_with_heart,
}
import /src/sketches { heart_json }

with main

const heart_sketch =
  "Survival*4 -Hospital stays --Walking distance -Quality of life --Fatigue --Sleep Stroke"

data Aftermath { exit_code: u8, files: Map<Text, List<u8>>, screen: Text }

// Opens a fresh copy of the heart example, sends these pieces with pauses between, and then Ctrl-C.
fn after_sending(pieces: [Str], pause: Duration) -> Aftermath {
  start_with_heart()
  put_file("procedure.txt", "my notes")
  Stdout.out.clear()
  Stdin.scheduled.clear()
  for at, piece in pieces { Stdin.after(100ms + pause * at, piece) }
  Stdin.after(2s, ctrl_c)
  exit_code = run()

  // If a piece ended the run, there may have been no time to draw the keys before it.
  if not Stdin.scheduled.is_empty() { return Aftermath { exit_code, files: Fs.files, screen: "" } }

  // Stay on the full screen, to see what was last drawn there.
  Stdout.out = Stdout.out.replace("\x1b[?1049l", "")
  Aftermath { exit_code, files: Fs.files, screen: screen_text() }
}

// Checks that `opening`, Esc and `keys` do the same in a hurry as they do at leisure.
fn check_quick_escape(opening: Str, keys: Str) {
  at_leisure = after_sending([opening, "\x1b", keys], 500ms)
  expect after_sending(["{opening}\x1b{keys}"], 0s) == at_leisure
  expect after_sending(["{opening}\x1b", keys], 20ms) == at_leisure
}

test "Esc cancels a prompt though a p-value comes with it" {
  start_with_heart()
  before = printed_procedure("heart.json")
  Stdin.after(1s, each("=", "A", "r"))
  Stdin.after(1500ms, "\x1b0.03\r")
  Stdin.after(3s, "q")
  expect run() == 0 and saved_sketch("heart.json") == heart_sketch
  expect Fs.files["heart.json"] == heart_json.replace(`"0.004",`, `"0.03",`)
  expect printed_procedure("heart.json") == before
}

test "the key that comes with an Esc acts as usual" {
  start_with_heart()
  Stdin.after(1s, "=\x1bj")
  Stdin.after(3s, ctrl_c)
  _ = run_with(() => {
    expect screen_text().contains("› Q2") and not screen_text().contains("Esc cancel")
  })
}

test "Alt-b and Alt-f move by words at a prompt" {
  start_with_heart()
  Stdin.after(1s, "jjr\x1bbtest \x1bfs\rq")
  expect run() == 0
  expect Fs.files["heart.json"] == heart_json.replace("Walking distance", "Walking test distances")
}

test "any key does the same however soon it follows an Esc, unless the two look like another" {
  set_time_limit(120s)
  key = Char(u8(each(0..128)))
  if key is 'b' | 'f' | 'd' | '\x7f' | '[' | 'O' { return }
  check_quick_escape("=.01", "{key}0.03\r")
}

test "an arrow, a sign, a paste or another Esc does the same however soon it follows an Esc, on any page" {
  set_time_limit(120s)
  opening = each("", "A.01", "rx", "aNew", "s7", "nNew", "0.5", "=abc\r", "?", "p", "pw")
  key = each("", "y", "≥", "\x1b", "\x1b\x1b", "\x1b[B", "\x1bOC", "\x1b[200~d\x1b[201~")
  check_quick_escape(opening, "{key}1/60\r")
}

test "word keys and special keys edit a prompt, whole or in pieces, and are never commands" {
  set_time_limit(120s)
  (keys, name) = each(
    ("\x1bb", "Walking Xdistance"),
    ("\x01\x1bf", "WalkingX distance"),
    ("\x01\x1bd", "X distance"),
    ("\x1b\x7f", "Walking X"),
    ("\x1b[D", "Walking distancXe"),
    ("\x1bOH", "XWalking distance"),
    ("\x1b[1;3D", "Walking Xdistance"),
    ("\x1b[H\x1b[3~", "Xalking distance"),
    ("\x1b[15~", "Walking distanceX"),
    ("\x1b[200~ in m\x1b[201~", "Walking distance in mX"),
  )

  split = each(0..keys.size)
  renamed = after_sending(["jjr{keys[..split]}", "{keys[split..]}X\r"], 20ms)
  expect renamed.files["heart.json"] == heart_json.replace("Walking distance", name)

  ignored = after_sending([keys[..split], keys[split..]], 20ms)
  expect ignored.files["heart.json"] == heart_json and ignored.screen.contains("Q1 passes")
}
