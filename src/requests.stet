// Parses the lines that engineers send.
import ./rejection { Rejection }
import ./signals { Definition, Kind, Name }
import ./units { Interval, Tolerance }

pub type Request = | define(Name, Definition)

pub fn parse(line: [u8]) -> Request fails Rejection {
  words = (line.utf8() else fail :command).words().list()
  command = words.first() else fail :command
  arguments = words[1..]
  request = match command {
    "DEFINE" => parse_define(arguments)
    else => fail :command
  }

  request else fail :arguments
}

fn parse_define(arguments: [Str]) -> Request? {
  (name, kind, silence) = match arguments {
    [name, "analog", tolerance, silence] =>
      (name, Kind.analog(try parse_tolerance(tolerance)), silence)
    [name, "switch", silence] => (name, Kind.switch, silence)
    else => return none
  }

  :define(try Name.of(name), Definition { kind, max_silence: try parse_interval(silence) })
}

fn parse_tolerance(word: Str) -> Tolerance? { Tolerance.of(try units.parse(word)) }

fn parse_interval(word: Str) -> Interval? { Interval.of(try units.parse(word)) }
