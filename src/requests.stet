// Parses the lines that engineers send.
must not panic

import ./rejection { Rejection }
import ./signals { Change, Definition, Kind, Name }
import ./units { Interval, Period, Time, Tolerance }

pub type Request = define(Name, Definition) | undefine(Name) | retune(Name, Change) | query(Query)
pub type Query = signals(from: Text) | about(Name, Period, Question)

pub type Question =
  | points
  | curve(step: Interval)
  | gaps
  | tolerances
  | average
  | savings(looser: Tolerance)

pub fn parse(line: [u8]) -> Request fails Rejection {
  words = (line.utf8() else fail :command).words().list()
  command = words.first() else fail :command
  arguments = words[1..]
  request = match command {
    "DEFINE" => parse_define(arguments)
    "UNDEFINE" => parse_undefine(arguments)
    "RETUNE" => parse_retune(arguments)
    "SIGNALS" => parse_signals(arguments)
    "POINTS" | "CURVE" | "GAPS" | "TOLERANCES" | "AVERAGE" | "SAVINGS" =>
      parse_question(command, arguments)
    else => fail :command
  }

  request else fail :arguments
}

fn parse_define(arguments: [Str]) -> Request? {
  (name, kind, silence) = match arguments {
    [name, "analog", tolerance, silence] =>
      (name, Kind.analog(try parse_tolerance(tolerance)), silence)
    [name, "switch", silence] => (name, Kind.switch, silence)
    else => return none
  }

  :define(try Name.of(name), Definition { kind, max_silence: try parse_interval(silence) })
}

fn parse_undefine(arguments: [Str]) -> Request? {
  [name] = arguments else return none
  :undefine(try Name.of(name))
}

fn parse_retune(arguments: [Str]) -> Request? {
  [name, from, tolerance] = arguments else return none
  change = Change { time: try parse_time(from), tolerance: try parse_tolerance(tolerance) }
  :retune(try Name.of(name), change)
}

fn parse_signals(arguments: [Str]) -> Request? {
  match arguments {
    [] => :query(:signals(""))
    [from] => :query(:signals(from))
    else => none
  }
}

fn parse_question(command: Str, arguments: [Str]) -> Request? {
  [name, from, to, ..] = arguments else return none
  question: Question = match (command, arguments[3..]) {
    ("POINTS", []) => :points
    ("CURVE", [step]) => :curve(try parse_interval(step))
    ("GAPS", []) => :gaps
    ("TOLERANCES", []) => :tolerances
    ("AVERAGE", []) => :average
    ("SAVINGS", [looser]) => :savings(try parse_tolerance(looser))
    else => return none
  }

  :query(:about(try Name.of(name), try parse_period(from, to), question))
}

fn parse_period(from_word: Str, to_word: Str) -> Period? {
  from = try parse_time(from_word)
  to = try parse_time(to_word)
  if from <= to { Period { from, to } } else { none }
}

fn parse_time(word: Str) -> Time? { Time.of(try units.parse(word)) }

fn parse_tolerance(word: Str) -> Tolerance? { Tolerance.of(try units.parse(word)) }

fn parse_interval(word: Str) -> Interval? { Interval.of(try units.parse(word)) }
