// Adding, choosing and naming sets of p-values.
import extra/tui
import /src/keys { erase_line, left, right }
import /src/screens { Screen, TableWidth, open, open_heart, open_plan }
import /src/sketches { from_sketch, plan_of }

data DrawnName { length: NameLength, is_wide: Bool }
type NameLength = Int where 0 <= it <= 40
type DrawnNames = List<DrawnName> where 1 <= it.size <= 5

fn open_optimistic(columns: Int) -> Screen {
  var screen = open_heart(columns)
  screen.press("R{erase_line}Optimistic A\rNOptimistic B\r")
  screen
}

// Opens a plan whose first question passes in each of these sets.
fn open_sets(names: [Text], sketch: Str, chosen: Size, width: Int) -> Screen {
  var draft = plan_of(from_sketch(sketch), List<Str>.filled(names.size, "0.001"))
  for set_index, name in names { draft.sets[set_index].name = name }
  var screen = open_plan(draft, (width, 24))
  screen.press("l".repeat(chosen))
  screen
}

// Returns where each set's column begins, going by the first question's row.
fn Screen.set_columns(self) -> List<Int> {
  var starts = List<Int>()
  for at, mark in @text.lines()[3].char_list() {
    if mark == '✓' { starts.push(at - 1) }
  }

  starts
}

test "sets are added, copied, renamed and deleted" {
  var screen = open("A", ["0.01"])
  screen.press("NCopy\rnBlank\r{left}{left}R{erase_line}First\r")
  expect screen.shows("First Copy Blank") and screen.shows("✓ 0.01 ✓ 0.01 ?")
  screen.press("{right}0.2\r")
  expect screen.shows("✓ 0.01 ▼✗ 0.2 ?")
  screen.press("DDD")
  expect screen.shows("the only set") and screen.app.selected_set().name == "First"
}

test "a new set goes after the chosen one, and deleting one chooses the next, or else the last" {
  var screen = open_heart(120)
  screen.press("jjjNCopy\r")
  expect screen.shows("› Q4")
  screen.press("nBlank\r")
  expect screen.shows("› Q1") and screen.shows("Hopeful Copy Blank Near miss")
  screen.press("D")
  expect screen.message() == `Deleted the set "Blank".`
  expect screen.app.selected_set().name == "Near miss"
  screen.press("D")
  expect screen.message() == `Deleted the set "Near miss".`
    and screen.app.selected_set().name == "Copy"
}

test "sets that don't fit scroll into view" {
  var screen = open("A", ["0.1", "0.2", "0.3", "0.4", "0.5"])
  expect screen.shows("set 1 of 5") and not screen.shows("0.5")
  screen.press("llllll")
  expect screen.shows("set 5 of 5") and screen.shows("✗ 0.5")
}

test "sets with long names are told apart by their headings, where there's room" {
  screen = open_optimistic(each(100, 160))
  expect screen.shows("Optimistic A Optimistic B Near miss")
  expect screen.beneath_table().starts_with("Q1 passes")
}

test "where there's no room for the chosen set's name, the explanation begins with it" {
  screen = open_optimistic(78)
  expect screen.shows("Allowance Optimisti… Optimisti…")
  expect screen.beneath_table().starts_with("Optimistic B: Q1 passes")
}

test "long names of sets use all the spare width and no more, and the chosen one is whole" (
  drawn: DrawnNames,
  choice: u8,
  width: TableWidth,
  scrolls: Bool,
) {
  set_time_limit(120s)
  letters = List.filled_by(drawn.size, set_index => "{Char(u8('V' + set_index))}")
  names = List.filled_by(drawn.size, set_index => {
    "{letters[set_index]}{(if drawn[set_index].is_wide { "生" } else { "n" }).repeat(drawn[set_index].length)}!"
  })

  chosen = choice % names.size
  sketch = "First {if scrolls { "-Other ".repeat(30) } else { "" }}"
  plain = open_sets(letters, sketch, chosen, width)
  screen = open_sets(names, sketch, chosen, width)

  // All that shows with names of one letter still does, and the sets begin at the same place.
  starts = screen.set_columns()
  expect starts.size == plain.set_columns().size and starts.first() == plain.set_columns().first()
  for name in ["First", "Conclusions"] {
    expect screen.words_after(name) == plain.words_after(name)
  }

  headings = screen.text.lines()[2]
  shown = List
    .filled_by(names.size, set_index => set_index)
    .filter(set_index => plain.text.lines()[2].contains(letters[set_index]))
  are_all_whole = shown.all(set_index => headings.contains(names[set_index]))
  for at, set_index in shown {
    room = (starts.get(at + 1) else width) - starts[at]
    needed = max(tui.display_width(names[set_index]) + 2, 12)
    expect room >= 12 and headings.contains(names[set_index]) == (room >= needed)
    if at + 1 < shown.size or not are_all_whole { expect room <= needed }
  }

  expect screen.message()
    .replace(" ", "")
    .starts_with(if headings.contains(names[chosen]) { "Q1" } else { "{names[chosen]}:Q1" })
}
