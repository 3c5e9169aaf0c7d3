// Says when two names are the same, and how names sort. Auditors, defect ids, categories and column
// names go through this. Pages don't, since case can matter in a URL.
import unicode

// Two names have the same key if they differ only in case, in spaces at either end, or in
// characters that can't be seen, which often come along with pasted text.
pub fn name_key(name: Str) -> Text {
  with_one_i(unicode.name_key(unicode.split_where(name, unicode.is_default_ignorable).join("")))
}

const dot_above = "\u{307}"

// Turkish pairs I with ı and İ with i, so all four have to be one letter. Unicode's key keeps ı,
// and has İ as an i with a separate dot, which other accents may come before.
fn with_one_i(take key: Text) -> Text {
  if not key.contains("ı") and not key.contains(dot_above) { return key }

  decomposed = unicode.nfd(key).replace("ı", "i")
  letters = unicode.graphemes(decomposed).map(letter => {
    if letter.starts_with("i") { letter.replace(dot_above, "") } else { "{letter}" }
  })

  unicode.nfc(letters.join(""))
}

// Sorts by key, so case is ignored. That isn't a dictionary's order, since accented letters come
// after z.
pub fn sorted_by_name<T: Copy>(items: [T], name_of: fn(T) -> Str) -> List<T> {
  items.sorted_by(item => name_key(name_of(item)))
}

// Whether it's a space, or can't be seen.
pub fn is_blank(char: Char) -> Bool { char.is_space() or unicode.is_default_ignorable(char) }
