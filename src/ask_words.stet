// Splits what's typed after `ask` into words, lettered as the drums are: in capitals, with straight
// apostrophes, and with nothing that can't be seen.
import unicode

pub fn split(typed: Str) -> List<Text> {
  var words = List<Text>(), word = ""
  for c in typed.chars {
    match role_of(c) {
      :invisible => {}
      :apostrophe => word.push('\'')
      :gap => end_word(edit words, edit word)
      :lettering => word.push_char(unicode.upper_char(c))
    }
  }

  end_word(edit words, edit word)
  words
}

// An apostrophe at either end of a word is a quotation mark.
fn end_word(edit words: List<Text>, edit word: Text) {
  unquoted = word.trim_chars("'")
  if not unquoted.is_empty() { words.push(unquoted) }
  word.clear()
}

type Role = invisible | apostrophe | gap | lettering

// The first arm that fits wins, so an apostrophe is no gap, even if Unicode calls it punctuation.
fn role_of(c: Char) -> Role {
  match c {
    // U+02BC is the modifier letter that looks like a curly one, and U+FF07 is the full-width one.
    '\'' | '‘' | '’' | '\u{2bc}' | '´' | '\u{ff07}' | '`' => :apostrophe
    // Unicode calls these eight symbols, and not punctuation.
    '$' | '+' | '<' | '=' | '>' | '^' | '|' | '~' => :gap
    _ if c.is_space() or unicode.category(c).label.starts_with("P") => :gap
    _ if unicode.is_default_ignorable(c) => :invisible
    else => :lettering
  }
}
