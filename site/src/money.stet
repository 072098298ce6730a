// Writes cents as a shopkeeper would, as 45¢ or $1.20.
pub fn money(cents: Int) -> Text {
  (sign, size) = (if cents < 0 { "−" } else { "" }, cents.abs())
  if size < 100 { return "{sign}{size}¢" }
  "{sign}${(size / 100).with_commas()}.{(size % 100).zero_pad(2)}"
}

expect [0, 99, 100, 1205, -7, -123456].map(cents => money(cents))
  == ["0¢", "99¢", "$1.00", "$12.05", "−7¢", "−$1,234.56"]
