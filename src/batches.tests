test "a batch has a report for each line" {
  batch = parse("BATCH 7 2\r\nsteam 41 1800000000.000001 -3.5 good\r\n\r\npump 9 12 nan bad\r\n")
    else panic("it has a header")
  steam = Sample { boot: 2, number: 41, time: 1_800_000_000_000_001, reading: :good(-3_500_000) }
  pump = Sample { boot: 2, number: 9, time: 12_000_000, reading: :bad }
  expect batch == Batch {
    id: "7",
    reports: [
      Report { signal: "steam", sample: steam },
      none,
      Report { signal: "pump", sample: pump },
    ],
  }
}

test "a line is malformed if a field is missing, out of range or would be rounded" {
  line = each(
    "steam 1 1 1",
    "steam 1 1 1 goo",
    "steam 1 1 1 good 1",
    "steam -1 1 1 good",
    "steam 9223372036854775808 1 1 good",
    "steam 1 -1 1 good",
    "steam 1 1.0000001 1 good",
    "steam 1 1800000000000 1 good",
    "steam 1 1 nan good",
    "steam 1 1 1000000000000.000001 good",
  )
  expect parse_report(0, line) is none
}

test "a datagram without a header isn't a batch" {
  expect parse(each("", "BATCH 1", "BATCH x 1", "BATCH 1 -1", "ACK 1 a\n", "RETRY 1\n")) is none
}

test "no reply is longer than its datagram" (lines: List<List<u8>>) {
  var datagram = copy "BATCH 1 1".bytes
  for line in lines { datagram += concat(["\n", line]) }

  batch = parse(datagram) else panic("it has a header")
  expect acknowledgment(batch.id, batch.reports.map(_ => Verdict.malformed)).size <= datagram.size
  expect request_to_retry(batch.id).size <= datagram.size
}

type Digit = Int where 0 <= it <= 9

fn digits_of(first: Digit, others: [Digit]) -> Text {
  "{first}{others.map(digit => "{digit}").join("")}"
}

// A controller that gets no reply sends the same batch forever.
test "a header of any two whole numbers is answered, with the id as it was written" (
  first: Digit,
  others: List<Digit>,
) {
  number = digits_of(first, others).repeat(each(1, 20))
  (id, boot) = each((number, "1"), ("1", number))
  batch = parse("BATCH {id} {boot}\npump 1 10 0 good") else panic("it has a header")
  expect batch.reports.size == 1
  expect acknowledgment(batch.id, [:read(:added)]) == "ACK {id} a\n"
  expect request_to_retry(batch.id) == "RETRY {id}\n"
}

// Two boots that were read as one would have a line drawn across the restart between them.
test "a boot of up to 64 bits is read exactly, and a larger one makes each line malformed" (
  low: u64,
) {
  boot = each(low, u64.max_value() - low)
  expect parse("BATCH 1 {boot}\npump 1 10 0 good")?.reports is some([some(report)])
    and i128(report.sample.boot) == boot

  too_large = i128(u64.max_value()) + 1 + low
  expect parse("BATCH 1 {too_large}\npump 1 10 0 good")?.reports is some([none])
}

test "the value of a sample that isn't good may be any word at all" (first: u8, others: List<u8>) {
  (quality, reading) = each(("bad", Reading.bad), ("uncertain", Reading.uncertain))
  value = concat([[first], others]).map(byte => if byte.is_space() { u8(0xff) } else { byte })
  sample = Sample { boot: 1, number: 2, time: 3_000_000, reading }
  expect parse(concat(["BATCH 1 1\nsteam 2 3 ", value, " {quality}"]))?.reports
    == [Report { signal: "steam", sample }]
}
