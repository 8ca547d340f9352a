// What a signal's changes of tolerance mean, in terms that claims can use.
part of tolerances

// A signal, together with the stored changes.
pub spec data Tuned { id: Size, definition: Definition, changes: Timeline<Tolerance> }

pub spec fn Tolerances.of(self, signal: Signal) -> Tuned {
  Tuned { id: signal.id, definition: signal.definition, changes: @changes }
}

// The tolerance of the change at exactly that time, if there is one.
pub spec fn Tuned.change_at(self, time: Time) -> Tolerance? {
  stored = @changes.row((@id, time))
  if stored is none and time == 0 { @definition.kind.tolerance() } else { stored }
}

// A tolerance lasts until the next change.
pub spec fn Tuned.tolerance_at(self, time: Time) -> Tolerance {
  @change_at(time) else @tolerance_at(time - 1)
}

pub spec fn Tuned.kind_at(self, time: Time) -> Kind {
  if @definition.kind is :switch { :switch } else { :analog(@tolerance_at(time)) }
}

// Whether a span starts with a change, and ends just before the next.
pub spec fn Tuned.has_span(self, span: Span) -> Bool {
  span.change.time <= span.end
    and @change_at(span.change.time) == span.change.tolerance
    and is_vacant(@changes, @id, span.change.time, span.end)
    and (span.end == units.max_time or @change_at(span.end + 1) is not none)
}

// Whether the span's tolerance is the signal's all through it.
pub spec fn Tuned.follows(self, span: Span) -> Bool {
  every time: Time {
    if span.has(time) { @tolerance_at(time) == span.change.tolerance }
  }
}

// Whether the recent span is one of the signal's. Without one it has no changes, like any switch.
pub spec fn Tolerances.is_sound(self, signal: Signal) -> Bool {
  recent = @recent_spans.row(signal.id) else return @is_unused(signal.id)
  signal.definition.kind is :analog(_) and @of(signal).has_span(recent)
}

pub spec fn Tolerances.is_unused(self, id: Size) -> Bool {
  @recent_spans.row(id) is none and is_vacant(@changes, id, -1, units.max_time)
}

// Whether a signal has the same rows in both.
pub spec fn Tolerances.agrees_on(self, other: Tolerances, id: Size) -> Bool {
  @recent_spans.row(id) == other.recent_spans.row(id)
    and every time: Time { @changes.row((id, time)) == other.changes.row((id, time)) }
}

// A span has no change inside it, so it has one tolerance.
pub proof fn span_is_followed(signal: Tuned, span: Span) {
  require signal.has_span(span)
  claim signal.follows(span)
}

// The tolerance at a time depends only on the changes up to then.
pub proof fn past_is_undisturbed(before: Tuned, after: Tuned, time: Time) {
  require every earlier: Time {
    if earlier <= time { after.change_at(earlier) == before.change_at(earlier) }
  }

  claim after.tolerance_at(time) == before.tolerance_at(time)

  if time > 0 { past_is_undisturbed(before, after, time - 1) }
}
