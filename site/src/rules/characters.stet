// The sets of ASCII characters that several of the files which read a line need. spelling.stet has
// its own, so that its claims share nothing with the code that they judge.

pub const digits = ascii_set("0123456789")
pub const spaces = ascii_set(" ")
pub const letters = ascii_set_where(c => c is 'a'..='z' | 'A'..='Z')
pub const capitals = ascii_set_where(c => c is 'A'..='Z')

pub fn is_number(text: [u8]) -> Bool { not text.is_empty() and text.skip(0, digits) == text.size }
