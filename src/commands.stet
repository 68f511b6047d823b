// Reads what the tinkerer types.
import ./drums { Drum, Lever, words_of }
import ./routes { Source }

pub type Command = listen(Source) | help | quit

pub table Mistake | advice: Str {
  unknown_command | "That isn't something you can do here. Type help for the list."
  bad_listen      | "Listen to a lever (crank, gauge or bow) or to a drum (A to J), as in: listen D"
}

pub fn parse(line: Str) -> Command {
  words = words_of(line.lower_ascii())
  verb = words.first() else fail Mistake.unknown_command
  match (verb[..], words[1..]) {
    ("listen" | "l", []) => :listen(:lever(:crank))
    ("listen" | "l", [name]) => :listen(source_named(name) else fail Mistake.bad_listen)
    ("listen" | "l", _) => fail Mistake.bad_listen
    ("help" | "?", _) => :help
    ("quit" | "exit", []) => :quit
    (name, []) if Lever.from_name(name) is some(lever) => :listen(:lever(lever))
    else => fail Mistake.unknown_command
  }
}

fn drum_named(name: Str) -> Drum? {
  Drum.all.first_where(drum => drum.name == name or drum.letter().equals_no_case_ascii(name))
}

fn source_named(name: Str) -> Source? {
  if Lever.from_name(name) is some(lever) { return :lever(lever) }
  :test_lead(try drum_named(name))
}

expect parse("listen") == :listen(:lever(:crank))
expect parse("  LISTEN   Duck ") == :listen(:test_lead(:duck))
expect parse("l j") == :listen(:test_lead(:jug))
expect parse("gauge") == :listen(:lever(:gauge))
expect parse("listen k") fails Mistake.bad_listen
expect parse("kick") fails Mistake.unknown_command
