// What gives way when a number doesn't fit its column, or the screen is small.
import big { Nat }
import /src/keys { end }
import /src/notation
import /src/screens { open }

test "a number that doesn't fit its column is shortened honestly" {
  screen = open("A*333 B*667", ["0.0166500001 ?"])
  expect screen.shows("Q1 A 333 0.01665 ✗ 0.01665…")
  expect screen.shows("Q1 fails: 0.0166500001 is above 333/20000 (0.01665)")
}

test "a p-value's exponent is never cut short, which would read as a larger number" {
  (typed, shown) = each(
    ("1.25e-100", "✓ 1e-100…"),
    ("1.2e-1000", "✓ 1e-1000…"),
    ("1.234e-10", "✓ 1.2e-10…"),
    ("1/30000000", "✓ 3.33e-8…"),
    ("1.234e-8", "✓ 1.234e-8"),
  )

  expect open("A", [typed]).shows("0.05 {shown}")
}

test "a p-value of a few millionths keeps its digits" {
  (typed, shown) = each(("1.5e-6", "1.5e-6"), ("0.0000095", "9.5e-6"), ("10/3000001", "3.33e-6…"))
  expect open("A", [typed]).shows("0.05 ✓ {shown}")
}

test "a p-value in its column is exact, or marked and just below its value" (
  top: u16,
  exponent: u8,
) {
  // Notation changes within the first few exponents, so each of those is always tried.
  typed = "0.{top}e-{each(Int(exponent), each(0..8))}"
  value = notation.parse(typed) else panic("{typed} is a p-value")
  row = open("A", [typed]).text.lines().first_where(line => line.starts_with("› Q1"))
  word = row?.words().last() else panic("it's shown")
  shown = notation.parse(word.trim_suffix("…")) else panic("{word} isn't a number")
  expect shown.is_at_most(value) and word.ends_with("…") == (shown != value)
  expect value.portion(Nat.from_u64(1), Nat.from_u64(2)).is_at_most(shown)
}

test "a narrow screen doesn't cut a p-value down to a larger one" {
  p_value = each("5e-100", "1/1200")
  expect open("A", [p_value], size: (53, 24)).shows("✓ {p_value}")
}

test "a screen of any width shows each number in the table whole, or not at all" {
  set_time_limit(120s)
  sketch = "{each("", ":share")} First*1000 Second*25 {each("", "Other ".repeat(30))}"
  sets: List<Str> = each(["1.25e-10 1/120000"], ["1.25e-10 1/120000", "5e-100 ?"])
  wide = open(sketch, sets, size: (200, 24))
  width = each(0..=90)
  narrow = open(sketch, sets, size: (width, 24))
  for name in ["First", "Second", "Conclusions"] {
    whole_words = wide.words_after(name)
    numbers = narrow.words_after(name).filter(word => word.bytes.any(byte => byte.is_digit()))
    expect numbers.all(number => whole_words.has(number))
  }

  // The verdicts are the last thing to give way.
  if width >= 30 {
    expect narrow.shows("✓ 1.25e-10") and narrow.shows("✓ 1/120000")
  }
}

test "on a narrow screen, the parts give way, then the rule, and then the allowance" {
  (width, row) = each(
    (62, "Q2 B 1 of 2 share 1/40 0.025 ✓»0.031251"),
    (61, "Q2 B share 1/40 0.025 ✓»0.031251"),
    (52, "Q2 B share 1/40 0.025 ✓»0.031251"),
    (51, "Q2 B 1/40 0.025 ✓»0.031251"),
    (45, "Q2 B ✓»0.031251"),
  )

  expect open(":share A B", ["0 0.031251"], size: (width, 24)).shows(row)
}

test "on a short screen, the table gives way to the prompt" {
  var screen = open("A B C", size: (80, each(7..12)))
  screen.press("<0.001\r")
  expect screen.shows("A bound can't be tested.") and screen.shows("p-value: <0.001")
}

test "keys still work on a screen with no room to draw" {
  var screen = open("A B", size: (each(0, 80), each(0..4)))
  screen.press("jL")
  expect screen.sketch() == "A -B"
}

test "a very deep question keeps its name in view" {
  sketch = List.filled_by(40, depth => "{"-".repeat(depth)}N{depth}").join(" ")
  var screen = open(sketch)
  screen.press(end)
  expect screen.shows("› Q40 … └ N39 1 of 1 1/20 0.05")
}
