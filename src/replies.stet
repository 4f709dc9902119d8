// What the server sends. A reply is one line of JSON. Amounts are sent as text, so that no
// caller's JSON reader rounds them.
import format
import json { Json }
import time { YearMonth }
import ./figures { Trade }
import ./money { Currency }
import ./names { Name }
import ./refusal { Refusal }
import ./requests { RequestId }
import ./stakes { Owners }
import ./trades { Reason }
import ./warnings { Warning }
import ./questions { CompanyMonth }

pub type Loaded { revision: Int, warning: Text? = none, companies: List<Name>? = none }
pub Loaded is Json

pub fn Loaded.new(revision: Int, take warning: Warning? = none) -> Loaded {
  match take warning {
    none => Loaded { revision }
    some(:no_tree) => Loaded { revision, warning: "no_tree" }
    some(:not_in_tree) => Loaded { revision, warning: "not_in_tree" }
    some(:small_share(companies)) => Loaded { revision, warning: "small_share", companies }
  }
}

// A company whose figures are missing or unused. A period says which month they're for.
pub type Listed = in_month(Name) | in_period(CompanyMonth)
pub Listed is Json { tag = :untagged }

pub data Waiting { missing: List<Listed> }
pub data ShownUnused { count: Size, companies: List<Listed> }

pub type Kind = group | company | line | eliminations | elimination

// `at` is the parent where something is eliminated. Only a period's totals have `months`.
pub data ShownTotal {
  kind: Kind,
  at: Name?,
  company: Name?,
  line: Size?,
  account: Name?,
  trade: Trade?,
  owners: Owners?,
  months: List<YearMonth>? = none,
  amount: Text,
  handle: Text,
}

// One page of a total's parts. `rounding` is for all of the pages together, and `next` is the
// offset of the following one.
pub data Parts { parts: List<ShownTotal>, rounding: Text, next: Size? }

// One company's side of a trade: `booked` is in its own currency, and `total` in the report's.
pub data ShownSide { booked: Text, currency: Currency, total: ShownTotal }

// The sides' totals and the rounding add up to `difference`. Only a period's flags have `month` and
// `clears`.
pub data ShownFlag {
  month: YearMonth? = none,
  reason: Reason,
  difference: Text,
  sides: List<ShownSide>,
  rounding: Text,
  clears: Bool? = none,
}

// One page of a report's flags. `count` is for all of the pages together. `tolerance` is the
// percentage that was applied, unless that's 0.
pub data Flags { count: Size, tolerance: Text?, flags: List<ShownFlag>, next: Size? }

pub data Report {
  currency: Currency,
  total: ShownTotal,
  by_account: Parts,
  by_owner: Parts,
  by_month: Parts? = none,
  flagged: Flags,
  unused: ShownUnused,
}

pub data Expanded { currency: Currency, total: ShownTotal, page: format.Flat<Parts> }

pub data Revisions { figures: Int, ownership: Int, rates: Int? }

// A line as it was loaded, with all that's needed to work out its total by hand.
pub data Source {
  amount: Text,
  currency: Currency,
  trade: Trade?,
  rate: Text,
  report_rate: Text,
  group_share: Text,
  revisions: Revisions,
}

pub data Sourced { currency: Currency, total: ShownTotal, source: Source }

pub type Reply =
  | signed_in
  | loaded(Loaded)
  | waiting(Waiting)
  | report(Report)
  | parts(Expanded)
  | source(Sourced)
  | flags(Flags)
  | error(Refusal)

pub Reply is Json { tag = :member("type") }

// Whether this is a page of parts or flags that isn't the last.
pub fn Reply.has_next_page(self) -> Bool {
  match self {
    :parts(expanded) => expanded.page.value.next is not none
    :flags(flags) => flags.next is not none
    else => false
  }
}

data Envelope is Json { id: RequestId?, reply: format.Flat<Reply> }

// A reply has no id if it's about the whole connection.
pub fn encode(id: RequestId?, take reply: Reply) -> Text {
  json.encode(Envelope { id, reply: format.Flat(reply) }) + "\n"
}
