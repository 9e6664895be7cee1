// How ids and company names are written for people. They come from applicants, so one that could
// hide a character, or pass for the text around it, is put in quotes. Look-alikes aren't marked.
import unicode

// An id with a space in it could read as "E1 to Acme".
pub fn shown_id(id: Str) -> Text {
  if is_plain_word(id) { id } else { quoted(id) }
}

// The report ends a company's name with a possessive, as in "taken by Acme's E1", so what follows
// one inside a name could read as the report's own words.
pub fn shown_company(name: Str) -> Text {
  has_possessive = name.contains("'s ") or name.contains("’s ")
  if name.split(' ').all(is_plain_word) and not has_possessive { name } else { quoted(name) }
}

fn is_plain_word(word: Str) -> Bool {
  not word.is_empty() and word.chars.all(c => is_visible(c) and c is not ' ' | ':' | '"')
}

// Unicode counts these as printable, but a font may draw nothing for them: the Braille blank, the
// half fill space, the stand-in for an object, the Khitan filler and the null notehead.
const blanks: [Char; 5] = ['\u{2800}', '\u{303f}', '\u{fffc}', '\u{16fe4}', '\u{1d159}']

fn is_visible(c: Char) -> Bool {
  unicode.is_printable(c) and not unicode.is_default_ignorable(c) and not blanks.has(c)
}

fn quoted(name: Str) -> Text {
  var text: Text = `"`
  for c in name.chars {
    if c is '"' | '\\' { text.push('\\') }
    if is_visible(c) { text.push_char(c) } else { text.add("\\u\{{Int(c).to_radix(16, 1)}}") }
  }

  text + `"`
}
