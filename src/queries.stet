// Answers engineers' questions from one version of the State.
import ./average { Average }
import ./history { Cursor, History }
import ./rejection { Rejection }
import ./requests { Query }
import ./samples { Gap, Sample, gap_between }
import ./segment { Point }
import ./signals { Signal }
import ./state { State }
import ./thinning { Thinning, estimate_tolerance }
import ./units { Interval, Period, Time, Tolerance, format }

pub const default_page_size = 10_000

pub fn answer(state: State, query: Query, page_size: Int = default_page_size) -> Text {
  require page_size >= 1

  page = Page { size: page_size }
  match query {
    :signals(from) => list_signals(state, from, page)
    :about(name, period, question) => {
      signal = state.signals.get(name) else fail Rejection.undefined
      match question {
        :points => list_points(state.history, signal, period, page)
        :curve(step) => list_curve(state.history, signal, period, step, page)
        :gaps => list_gaps(state.history, signal, period, page)
        :tolerances => list_tolerances(state.history, signal, period, page)
        :average => report_average(state.history, signal, period)
        :savings(looser) => report_savings(state.history, signal, period, looser)
      }
    }
  }
}

// ## Listings

type Page { size: Int, rows: List<Text> = [] }

fn Page.is_full(self) -> Bool { @rows.size >= @size }

// `next` is where to start the next page, if there is one.
fn Page.reply(self, next: Str? = none) -> Text {
  var reply = "OK {@rows.size}"
  if next is some(start) { reply.add(" more {start}") }
  for row in @rows { reply.add("\n{row}") }

  reply
}

fn list_signals(state: State, from: Str, take page: Page) -> Text {
  for row in state.signals.all().from(from) {
    if page.is_full() { return page.reply(row.key()) }
    signal = row.value()
    definition = signal.definition
    kind = match definition.kind {
      :analog(tolerance) => "analog {format(tolerance)}"
      :switch => "switch"
    }

    mark = if state.history.tolerances.is_retuned(signal) { " retuned" } else { "" }
    page.rows.push("{row.key()} {kind} {format(definition.max_silence)}{mark}")
  }

  page.reply()
}

fn list_points(history: History, signal: Signal, period: Period, take page: Page) -> Text {
  var next: Text? = none
  history.visit_points(signal, period, (point, starts_line) => {
    if page.is_full() and point.time <= period.to {
      next = format(point.time)
      return :stop
    }

    page.rows.push(
      "{format(point.time)} {format(point.value)} {if starts_line { "start" } else { "joined" }}"
    )
    :go_on
  })

  page.reply(next)
}

fn list_curve(
  history: History,
  signal: Signal,
  period: Period,
  step: Interval,
  take page: Page,
) -> Text {
  var cursor = Cursor()
  for steps in 0..=(period.to - period.from) / step {
    time = period.from + steps * step
    if page.is_full() { return page.reply(format(time)) }
    shown = match history.reading_at(signal, time, edit cursor) {
      some(:good(value)) => format(value)
      some(:uncertain) => "uncertain"
      some(:bad) => "bad"
      none => "gap"
    }

    page.rows.push("{format(time)} {shown}")
  }

  page.reply()
}

// A page ends with the gap that leads up to a stretch, and the next begins with that stretch, so
// no row is on both.
fn list_gaps(history: History, signal: Signal, period: Period, take page: Page) -> Text {
  var previous: Sample? = none, next: Text? = none
  history.visit_stretches(signal, period, stretch => {
    (first, last) = (stretch.first, stretch.last)
    if previous is some(earlier) {
      gap = gap_between(earlier, first, signal.definition.max_silence)
      page.rows.push(gap_row(earlier.time, first.time, describe(gap)))
    } else if period.from < first.time {
      page.rows.push(gap_row(period.from, first.time, "unrecorded"))
    }

    previous = last
    if first.time > period.to { return :stop }
    if page.is_full() {
      next = format(first.time)
      return :stop
    }

    if last.quality() != :good and last.time >= period.from {
      page.rows.push(gap_row(first.time, last.time, last.quality().name))
    }

    :go_on
  })

  if next is not none { return page.reply(next) }
  match previous {
    some(last) => if last.time < period.to {
      page.rows.push(gap_row(last.time, period.to, "unrecorded"))
    }
    none => page.rows.push(gap_row(period.from, period.to, "unrecorded"))
  }

  page.reply()
}

fn gap_row(from: Time, to: Time, reason: Str) -> Text { "{format(from)} {format(to)} {reason}" }

// Why a line breaks between two stretches. With no gap, only their quality can keep them apart.
fn describe(gap: Gap?) -> Text {
  match gap {
    some(:missing(first, last)) => "missing {first} {last}"
    some(:restart) => "restart"
    some(:silence) => "silence"
    none => "quality"
  }
}

fn list_tolerances(history: History, signal: Signal, period: Period, take page: Page) -> Text {
  if signal.definition.kind is :switch { fail Rejection.switch }

  var walk = history.tolerances.walk_from(signal, period.from)
  loop {
    if page.is_full() { return page.reply(format(walk.change.time)) }
    page.rows.push("{format(walk.change.time)} {format(walk.change.tolerance)}")
    if not walk.step(period.to) { return page.reply() }
  }
}

// ## Summaries

fn report_average(history: History, signal: Signal, period: Period) -> Text {
  var total = Average(), previous: Point? = none
  history.visit_points(signal, period, (point, starts_line) => {
    if not starts_line and previous is some(from) {
      total.add(signal.definition.kind, from, point, period)
    }

    previous = point
    :go_on
  })

  value = total.value() else return "OK none 0"
  "OK {format(value)} {format(total.covered)}"
}

// The dropped samples are gone, so this compresses the kept points again, in two ways. `safe` uses
// only the extra tolerance, which would keep every original sample within `looser`. `estimate` uses
// more, since a sample's two errors seldom add up in full, and promises nothing.
fn report_savings(history: History, signal: Signal, period: Period, looser: Tolerance) -> Text {
  if signal.definition.kind is :switch { fail Rejection.switch }
  if looser < loosest_tolerance(history, signal, period) { fail Rejection.tighter }

  var walk = history.tolerances.walk_from(signal, period.from), previous_time = -1
  var kept = 0, safe = Thinning(), estimate = Thinning()
  history.visit_points(signal, period, (point, starts_line) => {
    // Each line is cut into parts at the changes. A point that lies beyond the period, and across a
    // change, is alone in its part, so its tolerance doesn't matter, and may be over `looser`.
    while walk.step(point.time) {}
    starts_part = previous_time < walk.change.time
    if starts_part and walk.change.time <= period.to {
      safe.set_tolerance(looser - walk.change.tolerance)
      estimate.set_tolerance(estimate_tolerance(walk.change.tolerance, looser))
    }

    previous_time = point.time
    kept += 1
    safe.add(point, starts_line or starts_part)
    estimate.add(point, starts_line or starts_part)
    :go_on
  })

  "OK kept {kept} safe {safe.count} estimate {estimate.count}"
}

fn loosest_tolerance(history: History, signal: Signal, period: Period) -> Tolerance {
  var walk = history.tolerances.walk_from(signal, period.from), loosest = walk.change.tolerance
  while walk.step(period.to) { loosest = max(loosest, walk.change.tolerance) }

  loosest
}
