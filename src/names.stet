// The names that people choose for things.

// Identifies a partner, a semester or a program, as in "2027A-014". It's safe to put in a path.
pub type Code = Text where is_code(it), "must be 1 to 40 letters, digits, dashes or underscores"

pub type Name = Text where 1 <= it.char_count() <= 200

fn is_code(text: Str) -> Bool {
  1 <= text.size <= 40 and text.bytes.all(b => b.is_letter() or b.is_digit() or b is '-' | '_')
}

expect is_code("2027A-014") and is_code("a".repeat(40))
expect not is_code(each("", "a/b", "a b", "..", "é", "a".repeat(41)))
