// Receives controllers' datagrams, and acknowledges each once its samples are on disk.
import net
import tasks
import server/rules
import server/saved_state
import ./backlog { Line }
import ./batches { Batch, Report, Verdict, max_datagram_size }
import ./signals { Name }
import ./state { State, database }

// The datagrams that are waiting are saved together, as a "burst", so that they share one sync.
// These limits keep a burst's change short.
const max_burst_datagrams = 1024
const max_burst_bytes = 128 << 10

data Delivery { sender: net.Peer, batch: Batch }

pub fn serve(socket: net.Socket) {
  // One burst at a time, since samples that are saved out of order compress less well.
  tasks.workers<List<Delivery>>(
    max_tasks: 1,
    limits: tasks.request_limits,
    () => next_burst(socket),
    burst => save_and_reply(socket, burst),
  )
  if not tasks.is_canceled() { panic("the controllers' socket failed") }
}

fn next_burst(socket: net.Socket) -> tasks.Next<List<Delivery>> {
  var bytes = List<u8>(), burst = List<Delivery>()
  match Udp.receive(socket, edit bytes, max_datagram_size) {
    :ok(_, sender) => add_delivery(edit burst, sender, bytes)
    :refused | :timed_out => return :not_yet
    :closed | :canceled | :malformed => return :done
  }

  for _ in 1..max_burst_datagrams {
    start = bytes.size
    if start >= max_burst_bytes { break }
    :ok(_, sender) = Udp.receive_now(socket, edit bytes, max_datagram_size) else break
    add_delivery(edit burst, sender, bytes[start..])
  }

  :ok(burst)
}

// Anything but a batch is ignored, or two servers could answer each other's errors forever.
fn add_delivery(edit burst: List<Delivery>, sender: net.Peer, datagram: [u8]) {
  if batches.parse(datagram) is some(batch) { burst.push(Delivery { sender, batch }) }
}

fn save_and_reply(socket: net.Socket, burst: [Delivery]) {
  claim before batches.acknowledgment(_, _) { save(_) returned _ }

  if burst.is_empty() { return }

  // A reply that can't be sent is as good as lost, and the controller sends its batch again.
  verdicts = save(burst) catch e {
    Log.line("can't save samples: {e}")
    for delivery in burst {
      _ = Udp.reply(socket, delivery.sender, batches.request_to_retry(delivery.batch.id))
    }

    return
  }

  for i, delivery in burst {
    _ = Udp.reply(socket, delivery.sender, batches.acknowledgment(delivery.batch.id, verdicts[i]))
  }
}

fn save(burst: [Delivery]) -> List<List<Verdict>> {
  claim if succeeds { saved_state.Database.change returned _ }

  database.change(rules.no_caller(), (state, _) => {
    spec before = state
    burst.map(delivery => {
      // Each batch builds on the last, so the whole burst loses nothing.
      invariant if before.is_valid() { state.is_valid() and state.extends(before) }

      record(edit state, delivery.batch.reports)
    })
  })
}

// Returns a verdict for each line.
fn record(edit state: State, reports: [Report?]) -> List<Verdict> {
  spec before = old state
  claim if before.is_valid() { state.is_valid() and state.extends(before) }
  claim if before.is_valid() { bears_out(state, reports, result) }

  var verdicts = List.filled(reports.size, Verdict.malformed)
  order = order_of(state, reports)
  for i in order {
    report = reports[i] else panic("only well-formed lines were listed")
    verdicts[i] = match state.add(report.signal, report.sample) {
      some(outcome) => :read(outcome)
      none => :undefined
    }
  }

  verdicts
}

// The positions of the well-formed lines, in the order to add them. That goes by their times, so a
// batch compresses as well whichever way it lists its samples.
fn order_of(state: State, reports: [Report?]) -> List<Size> {
  var by_signal = Map<Name, List<Line>>(), order = List<Size>()
  for position, line in reports {
    report = line else continue
    by_signal.get_or_insert(report.signal, []).push(Line { position, sample: report.sample })
  }

  for name, edit lines in by_signal {
    lines.sort_by(line => line.sample.time)
    if lines.size > 1 and state.signals.get(name) is some(signal) {
      backlog.arrange(state.history, signal, edit lines)
    }

    for line in lines { order.push(line.position) }
  }

  order
}

// Whether each line has a verdict, and each that's said to be added is recorded.
spec fn bears_out(state: State, reports: [Report?], verdicts: [Verdict]) -> Bool {
  verdicts.size == reports.size and every i in 0..reports.size {
    if verdicts[i] is :read(:added) {
      reports[i] is some(report) and state.records(report.signal, report.sample)
    }
  }
}
