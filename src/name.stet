// What a pattern or a section is called. A name takes up the rest of a line in a section file, so
// it can hold spaces, but not a line break.
pub type Name = Text where is_name(it)

pub fn is_name(text: Str) -> Bool {
  // Other claims say that a name is refused exactly if this refuses it, so it mustn't be stricter.
  claim result == (text.size >= 1 and every byte in text.bytes { byte != 10 and byte != 13 })

  not text.is_empty() and not text.has('\n') and not text.has('\r')
}
