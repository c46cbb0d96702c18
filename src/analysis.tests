import ./outline { Move }
import ./sketches { from_sketch, plan_of }

fn moved(analysis: Analysis, at: Size, move: Move) -> Analysis {
  var draft = analysis.plan
  _ = draft.outline.move(at, move)
  Analysis(draft)
}

test "each set of p-values is judged by itself" {
  analysis = Analysis(plan_of(from_sketch("A -B C"), ["0.01 0.02 0.5", "0.5 0.02 ?"]))
  expect analysis.outcomes[0].verdicts == [:passed, :passed, :failed]
  expect analysis.outcomes[1].verdicts == [:failed, :blocked, :no_p_value]
  expect analysis.outcomes.map(outcome => outcome.pass_count()) == [2, 0]
}

test "p-values move with their questions, so a new order changes no conclusion" {
  before = Analysis(plan_of(from_sketch("A B"), ["0.01 0.5"]))
  after = moved(before, 1, :up)
  expect after.outcomes[0].verdicts == [:failed, :passed]
  expect after.changes_since(before).is_empty()
}

test "nesting wins a conclusion in one set and loses one in another" {
  before = Analysis(plan_of(from_sketch("A B"), ["0.04 0.5", "0.5 0.01"]))
  expect moved(before, 1, :nest).changes_since(before) == [
    Change { set_index: 0, at: 0, is_gained: true },
    Change { set_index: 1, at: 1, is_gained: false },
  ]
}

test "a new question can cost its siblings their conclusions" {
  before = Analysis(plan_of(from_sketch("A"), ["0.04"]))
  var draft = before.plan
  _ = draft.outline.add_sibling(0, "B")
  expect Analysis(draft).changes_since(before) == [Change { set_index: 0, at: 0, is_gained: false }]
}
