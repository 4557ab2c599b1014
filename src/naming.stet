// How people's names are told apart. Entries and vouches are shown by name, so a name that reads
// like another's would let someone act as them.
import unicode
import server/account

// Whether every character shows. One that doesn't could also turn the text after it backwards.
pub fn is_visible(name: Str) -> Bool { account.is_visible_name(name) }

// Names have the same key if they differ only in case, spacing, characters that don't show, or the
// form of a letter, such as a full-width one. Look-alikes from two alphabets have different keys.
pub fn key(name: Str) -> Text {
  var shown = ""
  for char in unicode.nfkc(name).chars {
    may_not_show = unicode.is_default_ignorable(char) or unicode.category(char) is :format
    if not may_not_show { shown.push_char(char) }
  }

  unicode.name_key(single_spaced(shown))
}

// A name as a browser shows it. `unicode.words` would also split at a byte order mark.
pub fn single_spaced(name: Str) -> Text {
  unicode.split_where(name, char => char.is_space()).filter(word => not word.is_empty()).join(" ")
}
