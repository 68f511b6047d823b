// Every key that prints a mark, apart from the two that can be apostrophes.
const keyboard_marks: Text = List
  .filled_by(128, code => Char(u8(code)))
  .filter(c => c is '!'..='~' and c is not 'a'..='z' | 'A'..='Z' | '0'..='9' | '\'' | '`')
  .map(c => "{c}")
  .join("")

// What a keyboard, a phone or a pasted page may put between words, and inside one.
const gaps: Text = " \t\u{a0}\u{2009}\u{3000}…–—“”«»{keyboard_marks}"
const quotes = "'‘’\u{2bc}´\u{ff07}`"
const invisible = "\u{ad}\u{200b}\u{200e}\u{2060}"

// How one word is set, and what comes after it.
data Typesetting {
  is_lower: Bool,
  is_quoted: Bool,
  quote: u8,
  hidden: u8?,
  gap: u8,
  more_gaps: List<u8>,
}

fn pick(marks: Str, at: u8) -> Text { "{marks.char_list()[Int(at) % marks.char_count()]}" }

fn Typesetting.set(self, word: Text) -> Text {
  quote = pick(quotes, @quote)
  hidden = @hidden.map(at => pick(invisible, at)) else ""
  letters = (if @is_lower { word.lower_ascii() } else { word }).replace("'", quote) + hidden
  gap = ([@gap] + @more_gaps).map(at => pick(gaps, at)).join("")
  if @is_quoted { "{quote}{letters}{quote}{gap}" } else { "{letters}{gap}" }
}

test "an ask gives the same words however they are typeset" (
  next: Face,
  settings: [Typesetting; 4],
) {
  for face in Face.all {
    words = face.words() + next.words()
    typed = List.filled_by(words.size, at => settings[at % settings.size].set(words[at]))
    expect parse("ask {typed.join("")}") == :ask(words)
  }
}

test "each gap parts words, and is no word itself" {
  gap = each(gaps.char_list())
  expect parse("ask {gap}long{gap}lost {gap} goat{gap}") == :ask(["LONG", "LOST", "GOAT"])
  expect parse("ask {gap}") fails Mistake.bad_ask
}

type Keystroke = letter | emoji | gap(u8) | apostrophe

// This is none if there are no words.
fn asked(typed: Str) -> Command? {
  parse("ask {typed}") catch _ { none }
}

test "wherever it's put, each apostrophe acts as the straight one, and each gap as a space" (
  keys: List<Keystroke>,
) {
  apostrophe = each(quotes.char_list())
  var typed = "", plain = ""
  for key in keys {
    (mark, plain_mark) = match key {
      :letter => ("a", "A")
      :emoji => ("🐐", "🐐")
      :gap(at) => (pick(gaps, at), " ")
      :apostrophe => ("{apostrophe}", "'")
    }

    typed.add(mark)
    plain.add(plain_mark)
  }

  expect asked(typed) == asked(plain)
}

test "every other symbol is a word, or part of one" {
  for code in 0..=0x1ffff {
    symbol = Char.of(u32(code)) else continue
    if not unicode.category(symbol).label.starts_with("S") { continue }
    if "{gaps}{quotes}".char_list().has(symbol) { continue }
    shown = unicode.upper_char(symbol)
    expect parse("ask {symbol} a{symbol}b") == :ask(["{shown}", "A{shown}B"])
  }
}

test "any kind of space parts the words of a command" {
  space = each(gaps.char_list().filter(c => c.is_space()))
  expect parse("{space}solder{space}b1{space}c{space}") == :solder(:face(:b1), :drum(:crown))
}

test "each command has its long name and its short ones" {
  (lines, command) = each(
    ("listen; l; crank", Command.listen(:lever(:crank))),
    ("again; AGAIN", Command.again),
    ("drums; d", Command.drums),
    ("probe bow; p bow", Command.probe_lug(:lever(:bow))),
    ("solder a1 b; s a1 b", Command.solder(:face(:a1), :drum(:boot))),
    ("undo; u", Command.undo),
    ("cards; card; c", Command.cards),
    ("refuse; REFUSE", Command.refuse),
    ("score", Command.score),
    ("help; ?; help solder", Command.help),
    ("quit; exit", Command.quit),
  )
  for line in lines.split(';') { expect parse(line) == command }
}
