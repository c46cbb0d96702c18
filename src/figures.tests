import ./plan { Plan }
import ./sketches { Line, Start, from_lines, from_sketch, plan_of, to_sketch }

// Returns the sketch once question number `number` has been given this figure, out of 1/20.
fn give(sketch: Str, number: Int, figure: Str) -> Text fails Misfit {
  to_sketch(
    outline_giving(
      Analysis(plan_of(from_sketch(sketch), [""])),
      number - 1,
      plan.parse_allowance(figure) else panic("bad {figure}"),
    )
  )
}

test "the siblings above keep theirs, and those below make up the difference" {
  expect give("A B C", 1, ".035") == "A*14 B*3 C*3"
  expect give("A*14 B*3 C*3", 2, ".0125") == "A*14 B*5 C"
  expect give("A B C*2 D", 2, "1/60") == "A*9 B*15 C*14 D*7"
}

test "for the last of a family, the siblings above make it up" {
  expect give("A*3 B C", 3, ".002") == "A*18 B*6 C"

  // Questions follow it, but they're its children and its cousins.
  expect give("A -B*3 -C --D E -F*2 -G*2", 3, "1/50") == "A -B -C*4 --D E -F*2 -G*2"
}

test "the figure that a question has already only reduces the parts" {
  expect give("A*80 B*20", 1, "4%") == "A*4 B"
  expect give("A -B*7 C", 2, "1/40") == "A -B C"
}

test "a question with no siblings takes no other figure" {
  expect give("A", 1, each(".049", ".051")) fails :no_siblings
  expect give("A -B C", 2, each(".01", ".05")) fails :no_siblings
}

test "a figure has to leave something for the siblings that make up the difference" {
  expect give("A*14 B*3 C*3", 2, each(".015", ".0151", ".9")) fails :leaves_none_below(room)
    and room == Fraction.of(3, 200)
  expect give("A*14 B*3 C*3", 3, each(".05", ".9")) fails :leaves_none_above(room)
    and room == Fraction.of(1, 20)
  expect give("A*14 B*3 C*3", 2, ".0149") == "A*350 B*149 C"
}

test "a figure is refused only if its smallest parts are too many" {
  most = Int.max_value()
  expect give("A B", 2, "1/184467440737095516160") == "A*{most} B"
  expect give("A B", 2, "1/184467440737095516180") fails :too_many_parts
  expect give("A B", 1, each("1e-30", "1e-9999")) fails :too_many_parts
  expect give("A*{most} B*{most} C*{most}", 1, ".03") == "A*3 B C"
}

// `portion` is the figure's fraction of what the family divides.
test "a figure that's accepted is given exactly, by the smallest parts for that family alone" (
  first: Line,
  lines: List<Line>,
  start: Start,
  choice: u8,
  portion: Start,
) {
  outline = from_lines([first] + lines.first_items(20))
  before = Analysis(Plan { ..Plan(), start: start.allowance(), outline })
  at = choice % outline.size()
  parent = before.stakes[at].parent
  source = if parent is some(above) { before.stakes[above].allowance } else { before.plan.start }
  figure = source.portion(portion.allowance().numerator, portion.allowance().denominator)
  family = List
    .filled_by(outline.size(), other => other)
    .filter(other => before.stakes[other].parent == parent)

  keepers = family.filter(other => other < at and family.last() != at)
  total = family.sum(other => before.stakes[other].parts)
  free = total - keepers.sum(other => before.stakes[other].parts)
  fits = family.size > 1 and portion.top * total < free * (portion.top + portion.rest)
  given = outline_giving(before, at, figure) catch _ {
    expect not fits
    return
  }

  expect fits
  after = allowances.stakes_of(given, before.plan.start)
  expect after[at].allowance == figure
  expect keepers.all(other => after[other].allowance == before.stakes[other].allowance)

  growth = family
    .filter(other => other != at and not keepers.has(other))
    .map(other => Fraction.of(u64(after[other].parts), u64(before.stakes[other].parts)))
  expect growth.all(factor => factor == growth[0])

  var divisor = 0, restored = given
  for other in family {
    divisor = divisor.gcd(after[other].parts)
    restored.set_parts(other, before.stakes[other].parts)
  }

  expect divisor == 1 and restored == outline
}
