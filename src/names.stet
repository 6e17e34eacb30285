// The short texts by which clients name things.
pub type Title = Text where 1 <= it.size <= 500 and not it.is_blank()

// A name that the client chooses for something, and which is safe to put in a path.
pub type Reference = Text
  where is_reference(it), "must be 1 to 64 letters, digits or any of -_. and not begin with a dot"

const reference_chars =
  ascii_set_where(c => c is 'a'..='z' | 'A'..='Z' | '0'..='9' | '-' | '_' | '.')

fn is_reference(text: Str) -> Bool {
  1 <= text.size <= 64 and not text.starts_with(".") and text.bytes.all(c => reference_chars.has(c))
}
