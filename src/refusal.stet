// Why a request wasn't carried out.

pub type Code =
  | invalid      // The request is malformed, or what it loads contradicts itself.
  | not_saved    // The store couldn't take the load, and nothing changed.
  | maybe_saved  // The store failed partway. It's safe to send the load again.

pub data Refusal { error: Code, message: Text }

pub fn invalid(message: Str) -> Refusal { Refusal { error: :invalid, message } }
