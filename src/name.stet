// What people call a part, a unit, a slot, a bin and so on. A Name needs no escaping in a URL.

pub type Name = Text
  where is_name(it),
    "must be 1 to 64 letters, digits, dots, dashes or underscores, and begin with a letter or a digit"

const name_bytes = ascii_set_where(c => c is 'a'..='z' | 'A'..='Z' | '0'..='9' | '.' | '-' | '_')

fn is_name(text: Str) -> Bool {
  first = text.get(0) else return false
  text.size <= 64
    and (first.is_letter() or first.is_digit())
    and text.bytes.all(c => name_bytes.has(c))
}

test is_name {
  "CAM-0042_b.1" => true
  ""             => false
  ".."           => false
  "a/b"          => false
  "bin 1"        => false
}

expect is_name("a".repeat(64)) and not is_name("a".repeat(65))
