// The limits on a made level's title, and on typing one.
import unicode

pub const longest_title = 24

// A title needs something that shows.
pub fn is_blank(title: Str) -> Bool {
  unicode
    .trim_where(title, c => unicode.trim("{c}").is_empty() or unicode.is_default_ignorable(c))
    .is_empty()
}

pub type Title = Text where it.char_count() <= longest_title, not is_blank(it)

// A title may be blank while it's being typed.
pub type Typed = Text where it.char_count() <= longest_title

// A full title takes no more, and one that's pasted is cut short.
pub fn after_typing(before: Str, typed: Str) -> Typed {
  if typed.char_count() > longest_title and before.char_count() == longest_title { return before }
  var title = ""
  for c in typed.chars {
    if title.char_count() == longest_title { break }
    title.push_char(c)
  }

  title
}
