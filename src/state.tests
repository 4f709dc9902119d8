// These tests break the rules in `State.rules` on purpose, which the loads never do.
import ./ownership { Holding }

const month = YearMonth { year: 2026, month: 12 }

fn is_allowed(make_edit: fn(edit State)) -> Bool {
  var before = State {}
  _ = before.load_figures(month, "1", CheckedFigures("hq", "EUR", []))
  _ = before.load_tree(month, "2", CheckedTree([Holding { company: "hq" }]))
  _ = before.load_rates(month, "3", Frozen.of(Rates { by_currency: Map() }))
  _ = before.load_tolerance("4", Frozen.of(Tolerance(1)))

  var after = copy before, tx = saved_state.fake_tx("", Moment.epoch())
  make_edit(edit after)
  saved_state.run_rules(before, after, edit tx)
  tx.broken_rule is none
}

test "what was loaded can't be changed or removed" {
  expect is_allowed(_ => {})
  expect not is_allowed(state => { state.figures.remove((month, "hq", "1")) })
  expect not is_allowed(state => { state.trees.remove((month, "2")) })
  expect not is_allowed(state => {
    _ = state.rates.update((month, "3"), row => { row.number = 9 })
  })

  expect not is_allowed(state => { state.tolerances.remove("4") })
}
