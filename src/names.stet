// How a user's id or a campaign's name is read from a file.
import unicode

// Drops the spaces at each end, including no-break and zero-width ones. Nobody can see them in a
// report, so they mustn't make two names of one.
pub fn trim(name: Str) -> Str {
  unicode.trim_where(name, c => c.is_space() or c is '\u{200b}' | '\u{2060}' | '\u{feff}')
}
