// What a pattern or a section is called. A name takes up the rest of a line in a section file, so
// it can hold spaces, but not a line break.
pub type Name = Text where is_name(it)

pub fn is_name(text: Str) -> Bool {
  not text.is_empty() and not text.has('\n') and not text.has('\r')
}
