// Gives text one spelling, so that words compare equal if README.md says that they're the same.
import unicode

pub fn tidy(written: Str) -> Text {
  var plain = ""
  for c in written.chars {
    match c {
      // The last two are Greek accents, which Unicode defines to be ` and ´.
      '’' | '‘' | '\u{2bc}' | '`' | '´' | '\u{1fef}' | '\u{1ffd}' => plain.push('\'')
      '\u{2010}' | '\u{2011}' => plain.push('-')
      '｜' => plain.push('|')

      // These are ligatures such as fi. On other text, NFKC would merge too much, as in nº and no.
      '\u{fb00}'..='\u{fb06}' | 'ĳ' | 'Ĳ' => plain.add(unicode.nfkc("{c}"))
      else => if not is_stray_mark(c) { plain.push_char(c) }
    }
  }

  unicode.nfc(unicode.words(plain).join(" "))
}

// Invisible characters come along with pasted text. But some change how their neighbors look, and
// are part of the spelling in Persian, in Mongolian, in Japanese names or in a flag's emoji.
fn is_stray_mark(c: Char) -> Bool {
  is_joiner = c is '\u{200c}' | '\u{200d}'
  picks_a_form =
    c is '\u{180b}'..='\u{180f}' | '\u{e0100}'..='\u{e01ef}' | '\u{e0020}'..='\u{e007f}'
  unicode.is_default_ignorable(c) and not is_joiner and not picks_a_form
}
