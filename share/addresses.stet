// What to put after a manager's address. Anyone can register a domain with a Cyrillic "а" in it.
pub fn caution_about(address: Str) -> Str {
  if address.bytes.all(byte => byte < 128) { return "" }
  " (which isn't plain ASCII, so it may only look like an address that you know)"
}
