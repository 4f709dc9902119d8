// The commands that save something. Each one replies only once its data is on disk.
import error
import server/rules
import ./figures { CheckedFigures }
import ./ownership { CheckedTree }
import ./rates { Rates }
import ./refusal { Refusal }
import ./replies { Loaded }
import ./requests { LoadFigures, LoadRates, LoadTolerance, LoadTree }
import ./state { database, Stamp, State }
import ./warnings

pub fn load_figures(load: LoadFigures) -> Loaded {
  checked = CheckedFigures(load.company, load.currency, load.lines)
  save((state, stamp) => {
    revision = state.load_figures(load.month, stamp, checked, load.replaces?.units)
    Loaded(revision, warnings.for_figures(state, load.month, load.company))
  })
}

pub fn load_tree(load: LoadTree) -> Loaded {
  checked = CheckedTree(load.companies)
  save((state, stamp) => {
    revision = state.load_tree(load.month, stamp, checked, load.replaces?.units)
    Loaded(revision, warnings.for_tree(load.companies))
  })
}

pub fn load_rates(load: LoadRates) -> Loaded {
  content = Frozen.of(Rates { by_currency: load.rates })
  save((state, stamp) => {
    revision = state.load_rates(load.month, stamp, content, load.replaces?.units)
    Loaded(revision, warnings.for_month(state, load.month))
  })
}

pub fn load_tolerance(load: LoadTolerance) -> Loaded {
  content = Frozen.of(load.percent)
  save((state, stamp) => Loaded(state.load_tolerance(stamp, content, load.replaces?.units)))
}

fn save(load: pure fn(edit State, Stamp) -> Loaded fails Refusal uses nothing) -> Loaded {
  database.change(
    rules.no_caller(),
    (state, tx) => load(edit state, tx.new_id()),
  ) catch error.Error(e) {
    Log.line("can't save a load: {e}")
    fail refusal_for(e)
  }
}

fn refusal_for(failure: error.Error) -> Refusal {
  if failure.had_no_effect() {
    Refusal { error: :not_saved, message: "the server can't save anything now" }
  } else {
    Refusal { error: :maybe_saved, message: "the load may not have been saved, so send it again" }
  }
}
