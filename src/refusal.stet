// Why a request wasn't carried out.
import time { YearMonth }

pub type Code =
  | invalid           // The request is malformed, or what it loads contradicts itself.
  | denied            // The connection didn't begin with a valid token.
  | conflict          // The load's `replaces` isn't the latest revision, and nothing changed.
  | not_saved         // The store couldn't take the load, and nothing changed.
  | maybe_saved       // The store failed partway. It's safe to send the load again.
  | no_ownership      // The month has no ownership tree.
  | unknown_company   // The month's tree doesn't have the company.
  | missing_rate      // The report has a currency that the month's rates don't.
  | unknown_handle    // The handle didn't come from the data that this server has.
  | too_many_waiting  // The connection has as many waiting reports as it may.

// Only a conflict has a `revision`, which is the latest one, or 0 if there's none. Only a
// report on a period has a `month`, which is the earliest one at fault.
pub data Refusal { error: Code, message: Text, revision: Int? = none, month: YearMonth? = none }

pub fn invalid(message: Str) -> Refusal { Refusal { error: :invalid, message } }

// A sender whose load is too large would otherwise send it in halves, and lose the first.
pub const not_in_parts = "can't be sent in parts, since each load replaces the last"

pub fn conflict(latest: Int) -> Refusal {
  Refusal { error: :conflict, message: "that isn't the latest revision", revision: latest }
}

pub fn unknown_handle() -> Refusal {
  Refusal { error: :unknown_handle, message: "that isn't one of this server's handles" }
}
