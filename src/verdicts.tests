import ./allowances
import ./notation
import ./sketches { from_sketch }

// A ? stands for a missing p-value. The starting allowance is 0.05.
fn verdicts_of(sketch: Str, p_values: Str) -> List<Verdict> {
  start = Fraction.of(1, 20)
  stakes = allowances.stakes_of(from_sketch(sketch), start)
  judge(start, stakes, p_values.words().map(word => notation.parse(word))).verdicts
}

expect verdicts_of("", "").is_empty()

test "a p-value that ties with its allowance passes" {
  expect verdicts_of("A B", "0.025 0.025000000000000000000001") == [:passed, :failed]
}

test "a rounded allowance isn't the allowance" {
  expect verdicts_of("A B C", "0.0166 1/60 0.0167") == [:passed, :passed, :failed]
}

test "a failed question passes nothing down, and doesn't hold up its siblings" {
  expect verdicts_of("A -B --C D -E", "0.03 0 0 0.02 0.025")
    == [:failed, :blocked, :blocked, :passed, :passed]
}

test "a question with no p-value passes nothing down" {
  expect verdicts_of("A -B", "? 0") == [:no_p_value, :blocked]
}

test "under keep, a sibling gains nothing from another's success or failure" {
  expect verdicts_of("A B", "{each("0", "1")} 0.03")[1] == :failed
}
