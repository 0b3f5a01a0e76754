// A number that a donor leaves, to be rung back on.

// The fields are private and it isn't `Shown`, so only `written` can put one in a reply or a log.
// It owns no memory, which keeps a draft of a full list of bookings cheap.
pub type Phone { has_plus: Bool, digit_count: Size, digits: Int }

// Accepts an optional `+` and then 7 to 15 digits. Two are equal only if they're written alike.
pub fn parse(text: Str) -> Phone? {
  digits = text.trim_prefix("+")
  if not (7 <= digits.size <= 15 and digits.bytes.all(byte => byte.is_digit())) { return none }
  Phone { has_plus: text.starts_with("+"), digit_count: digits.size, digits: try digits.to_int() }
}

// The number just as the donor wrote it.
pub fn Phone.written(self) -> Text {
  "{if @has_plus { "+" } else { "" }}{@digits.zero_pad(@digit_count)}"
}
