// The office's name for a variety, a stage or a station, such as "BRS-284", "R5.1" or "A901". It
// can go in a path as it is.
pub type Code = Text
  where is_code(it),
    "must be 1 to 40 letters, digits, dots, hyphens or underscores, and not begin with a dot"

fn is_code(text: Str) -> Bool {
  1 <= text.size <= 40
    and not text.starts_with(".")
    and text.bytes.all(byte => byte.is_letter() or byte.is_digit() or byte is '.' | '-' | '_')
}

expect is_code("R5.1") and is_code("BRS-284")
expect not is_code(each("", "..", "a/b", "a b", "a".repeat(41)))
