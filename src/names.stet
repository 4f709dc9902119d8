// The names that callers choose. Each is checked once, where it's read.

// A company or an account. It has no colon, so that it can be part of a handle.
pub type Name = Text where is_name(it), "must be 1 to 40 letters, digits, '.', '-' or '_'"

// What both sides of an internal trade call it, such as an invoice number.
pub type Reference = Text where 1 <= it.size <= 64

fn is_name(text: Str) -> Bool {
  1 <= text.size <= 40
    and text.bytes.all(byte => byte is 'a'..='z' | 'A'..='Z' | '0'..='9' | '.' | '-' | '_')
}
