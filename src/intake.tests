import random
import ./samples { Reading, Sample }
import ./testing/states { ask, state_with }

// Records one batch as the server would, and returns a verdict for each line.
pub fn record_lines(edit state: State, lines: [Str], boot: Int = 1) -> List<Verdict> {
  batch = batches.parse("BATCH 1 {boot}\n{lines.join("\n")}") else panic("it has a header")
  record(edit state, batch.reports)
}

// ## The order within a batch

// Mostly a sample that's in step with the others, and sometimes a stray, a tie or a bad one.
fn jumbled_report(edit rng: random.Rng, number: Int) -> Report {
  readings: List<Reading> = [:good(0), :good(0), :good(0), :good(1), :bad]
  var sample = Sample { boot: 1, number, time: 2 * number, reading: readings[rng.below(5)] }
  match rng.below(12) {
    0 => sample.number = rng.below(12)
    1 => sample.time = rng.below(24)
    else => {}
  }

  Report { signal: if rng.below(8) == 0 { "other" } else { "flow" }, sample }
}

// With no tolerance, the curve doesn't depend on which points are kept.
fn expect_as_oldest_first(sent: [List<Report>]) {
  var state = state_with(["flow analog 0 60", "other analog 0 0.000003"])
  var plain = copy state
  for reports in sent {
    var expected = List.filled(reports.size, Verdict.malformed)
    for i in List.filled_by(reports.size, i => i).sorted_by(i => reports[i].sample.time) {
      outcome = plain.add(reports[i].signal, reports[i].sample) else panic("it's defined")
      expected[i] = :read(outcome)
    }

    expect record(edit state, reports.map(report => some(report))) == expected
  }

  for request in ["GAPS flow 0 1", "GAPS other 0 1", "CURVE flow 0 0.00003 0.000001"] {
    expect ask(state, request) == ask(plain, request)
  }
}

test "a batch gets the verdicts, gaps and curve that it would get if added oldest first" (
  seed: u32,
) {
  var rng = random.new(seed)
  for _ in 0..10 {
    expect_as_oldest_first(List.filled_by(6, _ => {
      start = rng.below(10)
      List.filled_by(rng.below(5), i => jumbled_report(edit rng, start + i))
    }))
  }
}

fn flat_report(number: Int, time: Int) -> Report {
  Report { signal: "flow", sample: Sample { boot: 1, number, time, reading: :good(0) } }
}

test "so does every batch of three samples in a small gap, however they tie or stray" {
  ends: List<Report> = [flat_report(each(0, 2), 1), flat_report(6, 5)]
  choices = List.filled_by(12, i => flat_report(3 + i / 3, 2 + i % 3))
  for a in choices {
    for b in choices {
      for c in choices { expect_as_oldest_first([ends, [a, b, c]]) }
    }
  }
}
