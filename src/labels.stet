// The short texts that people give to things.
import unicode

pub type Name = Text
  where it.char_count() <= 100 and not unicode.trim(it).is_empty(), "must have 1 to 100 characters"

// A supplier number, a registration, a sample's barcode or a charge's reference. Each has only one
// spelling, so that two people who type it give the same text.
pub type Code = Text where is_code(it), "must be 1 to 40 capital letters, digits and hyphens"

fn is_code(text: Str) -> Bool {
  1 <= text.size <= 40 and text.bytes.all(byte => byte is 'A'..='Z' | '0'..='9' | '-')
}

expect is_code("231-C-4410") and is_code("A".repeat(40))
expect not is_code(each("", "a1", "A 1", "É", "A".repeat(41)))
