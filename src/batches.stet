// The datagrams that controllers send, and the replies to them.
must not panic

import ./samples { Boot, Number, Outcome, Quality, Reading, Sample }
import ./signals { Name }
import ./units { Time, Value }

pub const max_datagram_size = 65_536

pub data Report { signal: Name, sample: Sample }

// The id is only ever sent back, so it's kept as it was written. There's a report for each line
// after the header, which is none if the line is malformed.
pub data Batch { id: Text, reports: List<Report?> }

// Returns none unless the datagram has a header.
pub fn parse(datagram: [u8]) -> Batch? {
  (header, body) = datagram.trim_end().cut('\n')
  ["BATCH", id, boot_word] = (try header.utf8()).words().list() else return none
  if not is_whole_number(id) or not is_whole_number(boot_word) { return none }
  lines = body else return Batch { id, reports: [] }

  // A boot that's too large to store makes each line malformed, so that the controller is told.
  boot = boot_word.to_u64()
  Batch { id, reports: lines.split('\n').map(line => parse_report(try boot, line)) }
}

fn is_whole_number(word: Str) -> Bool { word.bytes.all(byte => byte.is_digit()) }

fn parse_report(boot: Boot, line: [u8]) -> Report? {
  [signal, number, time, value, quality] = line.words().list() else return none

  // A failed sensor may report any word as its value, even one that isn't text.
  reading: Reading = match try Quality.from_name(try quality.utf8()) {
    :good => :good(try Value.of(try units.parse(try value.utf8())))
    :uncertain => :uncertain
    :bad => :bad
  }

  sample = Sample {
    boot,
    number: try Number.of(try number.parse_digits(10)),
    time: try Time.of(try units.parse(try time.utf8())),
    reading,
  }

  Report { signal: try Name.of(try signal.utf8()), sample }
}

// What became of one line of a batch.
pub type Verdict = read(Outcome) | undefined | malformed

table letter(verdict: Verdict) -> Str {
  :read(:added)       => "a"
  :read(:repeated)    => "r"
  :read(:conflicting) => "c"
  :undefined          => "u"
  :malformed          => "m"
}

// A sender's address can be forged, so no reply may be longer than the datagram that it answers.
pub fn acknowledgment(id: Str, verdicts: [Verdict]) -> Text {
  "ACK {id} {verdicts.map(letter).join("")}\n"
}

pub fn request_to_retry(id: Str) -> Text { "RETRY {id}\n" }
