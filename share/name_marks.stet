// The marks in a name that people often leave out.

// Unicode counts most of these apostrophes and stress marks as letters, such as the ʿ of Saʿid.
pub fn is_apostrophe(c: Char) -> Bool {
  c is '\'' | '`' | '´' | '‘' | '’' | '‛'
    or c is '\u{2b9}'..='\u{2ff}' | '\u{559}' | '\u{7f4}' | '\u{7f5}' | '\u{a67f}' | '\u{a78b}'
      | '\u{a78c}'
}
