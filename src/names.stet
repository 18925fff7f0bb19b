// The kinds of text that designers supply.

// Identifies a reel, a part or a prototype. It can go in a URL as it is.
pub type Code = Text
  where is_code(it),
    "must be 1 to 40 letters, digits, dots, dashes or underscores, and start with a letter or digit"

pub type Name = Text where it.char_count() <= 80 and not it.is_blank(), "must be 1 to 80 characters"

fn is_code(text: Str) -> Bool {
  1 <= text.size <= 40
    and (text[0].is_letter() or text[0].is_digit())
    and text.bytes.all(byte => byte.is_letter() or byte.is_digit() or byte is '.' | '-' | '_')
}

expect is_code("SPR-01.b_2")
expect not is_code(each("", "..", "a/b", "a b", "é", "a".repeat(41)))
