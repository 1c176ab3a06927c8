// What a typed line means. Commands start with a colon, so that they can't hide a compound's name.
import unicode
import ./floors { Floor }
import ./peaks { Ppm, Tolerance }
import ./recipes { ChargeLimit, Polarity }

pub table Verb | operand: Str        | summary: Str {
  load         | "FILE"              | "load a peak list, in place of any other"
  unload       | ""                  | "forget the peak list"
  ppm          | "X"                 | "set the tolerance, from 0.01 to 1000000"
  floor        | "X|off"             | "ignore peaks under an intensity of 0 or more"
  charge       | "N"                 | "set the highest charge, from 1 to 100"
  mode         | "positive|negative" | "set the polarity"
  ions         | ""                  | "list the compound's expected ions"
  hits         | ""                  | "list the peaks that match those ions"
  annotate     | ""                  | "match the peaks against the whole catalog"
  save         | "FILE"              | "write the annotation to a new CSV file"
  help         | ""                  | "show this help"
  quit         | ""                  | "leave, as Ctrl-D does"
}

pub type Command =
  | nothing
  | select(Text)  // It holds part of a name, or the number of a choice.
  | load(Text)
  | unload
  | set_tolerance(Tolerance)
  | set_floor(Floor)
  | set_charge(ChargeLimit)
  | set_mode(Polarity)
  | ions
  | hits
  | annotate
  | save(Text)
  | help
  | quit
  | invalid(Verb?, CommandError)  // It holds the verb that the line starts with, if any.

pub type CommandError = unknown(Text) | usage(Verb)

pub CommandError is Shown {
  fn text(self) -> Text {
    match self {
      :unknown(word) => "there's no command :{word}, and :help lists the ones there are"
      :usage(verb) => "usage: {verb.usage()}, to {verb.summary}"
    }
  }
}

fn Verb.usage(self) -> Text { ":{@name} {@operand}".trim_end() }

pub fn parse(line: Str) -> Command {
  typed = unicode.trim(line)
  if typed.is_empty() { return :nothing }
  command = typed.strip_prefix(":") else return :select(typed)

  (word, rest) = command.cut(' ')
  verb = Verb.from_name(word) else return unknown(word)
  verb.with_operand((rest else "").trim()) else :invalid(verb, :usage(verb))
}

// Only a space ends a command's word, but a verb was still meant if it's followed by a tab.
fn unknown(word: Str) -> Command {
  :invalid(Verb.from_name(unicode.words(word).first() else ""), :unknown(word))
}

// Returns none if the operand doesn't suit the verb.
fn Verb.with_operand(self, operand: Str) -> Command? {
  if operand.is_empty() != @operand.is_empty() { return none }

  match self {
    :load => :load(operand)
    :unload => :unload
    :ppm => :set_tolerance(try Tolerance.of(try Ppm.read(operand)))
    :floor => :set_floor(try Floor.read(operand))
    :charge => :set_charge(try ChargeLimit.of(try operand.to_int()))
    :mode => :set_mode(try Polarity.from_name(operand))
    :ions => :ions
    :hits => :hits
    :annotate => :annotate
    :save => :save(operand)
    :help => :help
    :quit => :quit
  }
}

// Returns the commands that start with what's been typed.
pub fn completions(typed: Str) -> List<Text> {
  Verb.all.map(verb => ":{verb.name}").filter(command => command.starts_with(typed))
}

pub fn help() -> Text {
  var rows: List<List<Text>> = [
    ["NAME", "pick a compound by part of its name"],
    ["NUMBER", "pick from the last list of matches"],
  ]
  for verb in Verb.all { rows.push([verb.usage(), verb.summary]) }
  unicode.format_table(rows, [])
}
