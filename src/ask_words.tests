// How `ask` is split into words, tried first through the parser and then through the real program.
import server/scenarios
import ./commands { Command, Mistake, parse }
import ./drums { Face }
import ./main { with_tool }
import ./sittings/program { sitting }

// Every key that prints a mark, apart from the two that can be apostrophes.
const keyboard_marks: Text = List
  .filled_by(128, code => Char(u8(code)))
  .filter(c => c is '!'..='~' and c is not 'a'..='z' | 'A'..='Z' | '0'..='9' | '\'' | '`')
  .map(c => "{c}")
  .join("")

// What a keyboard, a phone or a pasted page may put between words, and inside one.
const gaps: Text = " \t\u{a0}\u{2009}\u{3000}…–—“”«»{keyboard_marks}"
const apostrophes = "'‘’\u{2bc}´\u{ff07}`"
const invisible = "\u{ad}\u{200b}\u{200e}\u{2060}"

const stranger_pasted = "  | SOON  YOU WILL MEET  A   TALL  STRANGER  BY THE SEA"

// How one word is set, and what comes after it.
data Typesetting {
  is_lower: Bool,
  is_quoted: Bool,
  apostrophe: u8,
  hidden: u8?,
  gap: u8,
  more_gaps: List<u8>,
}

type Keystroke = letter | emoji | gap(u8) | apostrophe

fn pick(marks: Str, at: u8) -> Text { "{marks.char_list()[Int(at) % marks.char_count()]}" }

fn Typesetting.set(self, word: Text) -> Text {
  apostrophe = pick(apostrophes, @apostrophe)
  hidden = @hidden.map(at => pick(invisible, at)) else ""
  letters = (if @is_lower { word.lower_ascii() } else { word }).replace("'", apostrophe) + hidden
  gap = ([@gap] + @more_gaps).map(at => pick(gaps, at)).join("")
  if @is_quoted { "{apostrophe}{letters}{apostrophe}{gap}" } else { "{letters}{gap}" }
}

// This is none if there are no words.
fn asked(typed: Str) -> Command? {
  parse("ask {typed}") catch _ { none }
}

expect parse("ask \"Soon, the mayor's goat !\"") == :ask(["SOON", "THE", "MAYOR'S", "GOAT"])
expect parse("ask ?") fails Mistake.bad_ask
expect parse("ask 'soon' - (the mayor's) “goat”…") == :ask(["SOON", "THE", "MAYOR'S", "GOAT"])
expect parse("ask soon $5 €5") == :ask(["SOON", "5", "€5"])
expect parse("ask café") == :ask(["CAFÉ"])
expect parse("ask ’ \u{200b}") fails Mistake.bad_ask
expect parse("ask<soon>") fails Mistake.unknown_command
expect parse("ask never\u{ff07}trust") == :ask(["NEVER'TRUST"])

test "every phrase can be asked for" {
  face = each(Face.all)
  expect parse("ask {face.text.lower_ascii()}") == :ask(face.words())
}

test "an ask gives the same words however they are typeset" (
  next: Face,
  settings: [Typesetting; 4],
) {
  for face in Face.all {
    words = face.words() + next.words()
    typed = List.filled_by(words.size, at => settings[at % settings.size].set(words[at]))
    expect parse("ask {typed.join("")}") == :ask(words)
  }
}

test "each gap parts words, and is no word itself" {
  gap = each(gaps.char_list())
  expect parse("ask {gap}long{gap}lost {gap} goat{gap}") == :ask(["LONG", "LOST", "GOAT"])
  expect parse("ask {gap}") fails Mistake.bad_ask
}

test "wherever it's put, each apostrophe acts as the straight one, and each gap as a space" (
  keys: List<Keystroke>,
) {
  apostrophe = each(apostrophes.char_list())
  var typed = "", plain = ""
  for key in keys {
    (mark, plain_mark) = match key {
      :letter => ("a", "A")
      :emoji => ("🐐", "🐐")
      :gap(at) => (pick(gaps, at), " ")
      :apostrophe => ("{apostrophe}", "'")
    }

    typed.add(mark)
    plain.add(plain_mark)
  }

  expect asked(typed) == asked(plain)
}

test "every other symbol is a word, or part of one" {
  for code in 0..=0x1ffff {
    symbol = Char.of(u32(code)) else continue
    if not unicode.category(symbol).label.starts_with("S") { continue }
    if "{gaps}{apostrophes}".char_list().has(symbol) { continue }
    shown = unicode.upper_char(symbol)
    expect parse("ask {symbol} a{symbol}b") == :ask(["{shown}", "A{shown}B"])
  }
}

test "she can say the words, however they were typeset" with scenarios {
  input = each(
    "solder c4 i\nask When the lamps are lit you will dance with the mayor’s goat by the sea",
    "ask soon—you will find a tall friend",
    "ask soon...you will find a tall friend",
    "ask soon you will find a long-lost friend",
    "ask soon\u{a0}you will find a tall friend",
  )
  with_tool(() => { expect sitting(input).contains("She can say that.") })
}

test "brackets, bars and the like are gaps between words" with scenarios {
  typed = each(
    "<soon you will meet a tall stranger by the sea>",
    stranger_pasted,
    "~soon+you=will^meet$a|tall<stranger>by the sea",
  )
  with_tool(() => {
    expect sitting("solder b1 c\nask {typed}")
      .contains("She can say that.\n{stranger_pasted}  *ding*\n")
  })
}

test "a mark that looks like an apostrophe is one, inside a word" with scenarios {
  ask = "ask never trust the mayor{each("\u{2bc}", "´", "\u{ff07}", "`")}s goat at last"
  with_tool(() => {
    expect sitting(ask).contains("Still to say: THE MAYOR'S GOAT AT LAST\n")
    expect sitting("solder a4 c\nsolder c4 i\n{ask}").contains("She can say that.")
  })
}

test "an apostrophe is a quotation mark at either end of a word, and never a gap" with scenarios {
  (typed, expected) = each(
    ("`soon you will meet a tall stranger by the sea`", "She can say that."),
    ("´never trust´ \u{2bc}the mayor's goat\u{2bc} \u{ff07}at last\u{ff07}", "She can say that."),
    (
      "never`trust the mayor's goat at last",
      "Still to say: NEVER'TRUST THE MAYOR'S\nGOAT AT LAST\n",
    ),
  )
  with_tool(() => {
    expect sitting("solder b1 c\nsolder a4 c\nsolder c4 i\nask {typed}").contains(expected)
  })
}

test "marks alone are no words" with scenarios {
  typed = each("<|>", "``` ´ ʼ")
  with_tool(() => {
    expect sitting("solder b1 c\nask {typed}").contains("\nGive her some words to try, as in: ")
  })
}

test "other symbols are words or parts of words, and so is a pasted ding" with scenarios {
  (typed, progress, left) = each(
    ("soon $5", "1 of 2", "5"),
    ("soon €5", "1 of 2", "€5"),
    ("soon 🐐", "1 of 2", "🐐"),
    ("{stranger_pasted}  *ding*", "10 of 11", "DING"),
  )
  with_tool(() => {
    printed = sitting("solder b1 c\nask {typed}")
    expect printed.contains("\nShe gets through {progress} words.\n")
    expect printed.contains(" Still to say: {left}\n")
  })
}
