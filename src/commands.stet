// Reads what the tinkerer types.
import unicode
import ./ask_words
import ./drums { Drum, Face, Lever }
import ./routes { Source }
import ./wiring { Lug, Wire }

pub type Command =
  | listen(Source)
  | again
  | drums
  | probe_drum(Drum)
  | probe_lug(Lug)
  | solder(Lug, Wire)
  | undo
  | cards
  | ask(List<Text>)
  | refuse
  | score
  | help
  | quit

pub table Mistake | advice: Str {
  unknown_command | "That isn't something you can do here. Type help for the list."
  bad_listen      | "Listen to a lever (crank, gauge or bow) or to a drum (A to J), as in: listen D"
  bad_probe       | "Probe a drum (A to J), a phrase or a lever, as in: probe B"
  bad_solder      | "Solder from a phrase or a lever to a drum or the bell, as in: solder A1 B"
  bad_cut         | "Cut the wire of one phrase or lever, as in: cut A1"
  bad_ask         | "Give her some words to try, as in: ask never trust a tall sailor"
  no_such_lug     | "A wire starts at a lever, or at a phrase such as A1. Type drums to list them."
  no_such_end     | "A wire ends at the bell, or at a whole drum (A to J), as in: solder A1 B"
}

pub fn parse(line: Str) -> Command {
  (first, rest) = unicode.split_prefix_where(unicode.trim(line), c => not c.is_space())
  verb = first.lower_ascii()
  if verb == "ask" { return ask(rest) }
  lowered = rest.lower_ascii()
  words = unicode.words(lowered)
  match (verb[..], words[..]) {
    ("listen" | "l", []) => :listen(:lever(:crank))
    ("listen" | "l", [name]) => :listen(source_named(name) else fail Mistake.bad_listen)
    ("listen" | "l", _) => fail Mistake.bad_listen
    ("again", []) => :again
    ("drums" | "d", []) => :drums
    ("probe" | "p", [name]) if drum_named(name) is some(drum) => :probe_drum(drum)
    ("probe" | "p", [name]) if lug_named(name) is some(lug) => :probe_lug(lug)
    ("probe" | "p", _) => fail Mistake.bad_probe
    ("solder" | "s", [from, to] | [from, "to", to]) => solder(from, to)
    ("solder" | "s", _) => fail Mistake.bad_solder
    ("cut", [name]) => :solder(lug_named(name) else fail Mistake.no_such_lug, :loose)
    ("cut", _) => fail Mistake.bad_cut
    ("undo" | "u", []) => :undo
    ("cards" | "card" | "c", []) => :cards
    ("refuse", []) => :refuse
    ("score", []) => :score
    ("help" | "?", _) => :help
    ("quit" | "exit", []) => :quit
    (name, []) if Lever.from_name(name) is some(lever) => :listen(:lever(lever))
    else => fail Mistake.unknown_command
  }
}

fn solder(from: Str, to: Str) -> Command {
  lug = lug_named(from) else fail Mistake.no_such_lug
  if to == "bell" { return :solder(lug, :bell) }
  drum = drum_named(to) else fail Mistake.no_such_end
  :solder(lug, :drum(drum))
}

fn ask(typed: Str) -> Command {
  words = ask_words.split(typed)
  if words.is_empty() { fail Mistake.bad_ask }
  :ask(words)
}

fn lug_named(name: Str) -> Lug? {
  if Lever.from_name(name) is some(lever) { return :lever(lever) }
  :face(try Face.from_name(name))
}

fn drum_named(name: Str) -> Drum? {
  Drum.all.first_where(drum => drum.name == name or drum.letter().equals_no_case_ascii(name))
}

fn source_named(name: Str) -> Source? {
  if Lever.from_name(name) is some(lever) { return :lever(lever) }
  :test_lead(try drum_named(name))
}

expect parse("listen") == :listen(:lever(:crank))
expect parse("  LISTEN   Duck ") == :listen(:test_lead(:duck))
expect parse("l j") == :listen(:test_lead(:jug))
expect parse("gauge") == :listen(:lever(:gauge))
expect parse("listen k") fails Mistake.bad_listen
expect parse("again please") fails Mistake.unknown_command
expect parse("a") fails Mistake.unknown_command
expect parse("kick") fails Mistake.unknown_command
expect parse("probe b") == :probe_drum(:boot)
expect parse("probe I10") == :probe_lug(:face(:i10))
expect parse("probe bell") fails Mistake.bad_probe
expect parse("solder B1 C") == :solder(:face(:b1), :drum(:crown))
expect parse("solder crank to bell") == :solder(:lever(:crank), :bell)
expect parse("s e5 b") == :solder(:face(:e5), :drum(:boot))
expect parse("cut a1") == :solder(:face(:a1), :loose)
expect parse("solder b1") fails Mistake.bad_solder
expect parse("solder b6 c") fails Mistake.no_such_lug
expect parse("solder b1 c1") fails Mistake.no_such_end
