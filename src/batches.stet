// The datagrams that controllers send, and the replies to them.
must not panic

import ./samples { Boot, Number, Outcome, Quality, Reading, Sample }
import ./signals { Name }
import ./units { Time, Value }

pub const max_datagram_size = 65_536

pub data Report { signal: Name, sample: Sample }

// There's a report for each line after the header, which is none if the line is malformed.
pub data Batch { id: Int, reports: List<Report?> }

// Returns none unless the datagram has a header.
pub fn parse(datagram: [u8]) -> Batch? {
  (header, body) = datagram.trim_end().cut('\n')
  ["BATCH", id_word, boot_word] = (try header.utf8()).words().list() else return none
  id = try id_word.parse_digits(10)
  boot = try Boot.of(try boot_word.parse_digits(10))
  lines = body else return Batch { id, reports: [] }
  Batch { id, reports: lines.split('\n').map(line => parse_report(boot, line)) }
}

fn parse_report(boot: Boot, line: [u8]) -> Report? {
  [signal, number, time, value, quality] = (try line.utf8()).words().list() else return none

  // A failed sensor may report anything at all as its value.
  reading: Reading = match try Quality.from_name(quality) {
    :good => :good(try Value.of(try units.parse(value)))
    :uncertain => :uncertain
    :bad => :bad
  }

  sample = Sample {
    boot,
    number: try Number.of(try number.parse_digits(10)),
    time: try Time.of(try units.parse(time)),
    reading,
  }

  Report { signal: try Name.of(signal), sample }
}

// What became of one line of a batch.
pub type Verdict = read(Outcome) | undefined | malformed

table letter(verdict: Verdict) -> Str {
  :read(:added)       => "a"
  :read(:repeated)    => "r"
  :read(:conflicting) => "c"
  :undefined          => "u"
  :malformed          => "m"
}

// A sender's address can be forged, so no reply may be longer than the datagram that it answers.
pub fn acknowledgment(id: Int, verdicts: [Verdict]) -> Text {
  "ACK {id} {verdicts.map(letter).join("")}\n"
}

pub fn request_to_retry(id: Int) -> Text { "RETRY {id}\n" }
