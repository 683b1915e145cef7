// What's left of a ridge once some walks are taken away from it.
import ./span { Position, Span, total_length }

pub spec fn is_covered(spans: [Span], meter: Int) -> Bool {
  any span in spans { span.covers(meter) }
}

// The spans are in order, and there's some ridge between each and the next.
pub spec fn are_apart(spans: [Span]) -> Bool {
  every later in 0..spans.size {
    every earlier in 0..later { spans[earlier].end < spans[later].start }
  }
}

// Returns each unbroken run of `whole` that no walk covers. The walks may overlap, repeat, and come
// in any order.
pub fn gaps_in(whole: Span, walks: [Span]) -> List<Span> {
  claim every meter: Int {
    is_covered(result, meter) == (whole.covers(meter) and not is_covered(walks, meter))
  }

  claim are_apart(result)
  claim every gap in result { whole.contains(gap) }

  in_order = walks.sorted_by(walk => walk.start)
  var gaps = List<Span>()
  var reached: Position = whole.start
  for at, walk in in_order {
    // Every gap before `reached` has been found.
    invariant whole.start <= reached <= whole.end
    invariant every meter: Int {
      is_covered(gaps, meter) == (whole.start <= meter < reached and not is_covered(walks, meter))
    }

    invariant every done in 0..at { min(in_order[done].end, whole.end) <= reached }
    invariant every gap in gaps {
      whole.contains(gap) and (gap.end < reached or reached == whole.end)
    }

    gap_end = min(walk.start, whole.end)
    if reached < gap_end { gaps.push(Span { start: reached, end: gap_end }) }
    reached = max(reached, min(walk.end, whole.end))
  }

  if reached < whole.end { gaps.push(Span { start: reached, end: whole.end }) }
  gaps
}

pub spec fn shared_meters(a: Span, b: Span) -> Int {
  max(0, min(a.end, b.end) - max(a.start, b.start))
}

pub spec fn meters_inside(walk: Span, gaps: [Span]) -> Int {
  gaps.sum(gap => shared_meters(gap, walk))
}

// The part of each gap that a walk would cover.
pub fn parts_inside(walk: Span, gaps: [Span]) -> List<Span> {
  claim every meter: Int {
    is_covered(result, meter) == (is_covered(gaps, meter) and walk.covers(meter))
  }

  claim result.sum(part => part.end - part.start) == meters_inside(walk, gaps)
  claim if are_apart(gaps) { are_apart(result) }

  var parts = List<Span>()
  for at, gap in gaps {
    invariant parts.sum(part => part.end - part.start) == meters_inside(walk, gaps[..at])
    invariant every part in parts {
      any done in 0..at { part.end <= gaps[done].end }
    }

    if gap.overlap(walk) is some(part) { parts.push(part) }
  }

  parts
}

// What's left of the gaps after a walk.
pub fn parts_outside(walk: Span, gaps: [Span]) -> List<Span> {
  claim every meter: Int {
    is_covered(result, meter) == (is_covered(gaps, meter) and not walk.covers(meter))
  }

  claim if are_apart(gaps) { are_apart(result) }

  var parts = List<Span>()
  for gap in gaps {
    if gap.start < walk.start { parts.push(Span { ..gap, end: min(gap.end, walk.start) }) }
    if walk.end < gap.end { parts.push(Span { ..gap, start: max(gap.start, walk.end) }) }
  }

  parts
}

pub spec fn meters_beyond(earlier: [Span], walk: Span) -> Int {
  range_list(walk.start, walk.end).count(meter => not is_covered(earlier, meter))
}

// How much of a walk none of the earlier ones covered.
pub fn length_beyond(earlier: [Span], walk: Span) -> Int {
  claim result == meters_beyond(earlier, walk)

  gaps = gaps_in(walk, earlier)
  proof length_counts_meters(gaps, walk.start, walk.end)
  total_length(gaps)
}

// Whether the walk would finish the ridge for someone who has these gaps. A finisher can't finish
// again.
pub fn closes_every_gap(walk: Span, gaps: [Span]) -> Bool {
  claim result
    == (gaps.size > 0 and every meter: Int {
      if is_covered(gaps, meter) { walk.covers(meter) }
    })

  proof contains_each_meter(walk, gaps)
  not gaps.is_empty() and gaps.all(gap => walk.contains(gap))
}

// Adding up spans that are apart counts each of their meters once.
pub proof fn length_counts_meters(spans: [Span], start: Int, end: Int) {
  require are_apart(spans) and start <= end
  require every span in spans { start <= span.start and span.end <= end }
  claim spans.sum(span => span.length())
    == range_list(start, end).count(meter => is_covered(spans, meter))

  last = spans.last() else return
  earlier = spans[..spans.size - 1]
  length_counts_meters(earlier, start, last.start)
  range_list_join(start, last.start, end)
  range_list_join(last.start, last.end, end)
  count_same(
    range_list(start, last.start),
    meter => is_covered(spans, meter),
    meter => is_covered(earlier, meter),
  )

  // All of the last span is counted, and nothing after it.
  prove range_list(last.start, last.end).count(meter => is_covered(spans, meter)) == last.length()
  prove range_list(last.end, end).count(meter => is_covered(spans, meter)) == 0
}

// There's only one way to list some meters as spans that are apart.
pub proof fn same_meters_make_same_spans(a: [Span], b: [Span]) {
  require are_apart(a) and are_apart(b)
  require every meter: Int { is_covered(a, meter) == is_covered(b, meter) }
  claim a == b

  if a.last() is some(last) {
    prove is_covered(a, last.end - 1) and is_covered(a, last.start)
  }

  if b.last() is some(last) {
    prove is_covered(b, last.end - 1) and is_covered(b, last.start)
  }

  a_last = a.last() else return
  b_last = b.last() else return
  prove not is_covered(a, a_last.start - 1) and not is_covered(b, b_last.start - 1)

  // The last spans end at the last covered meter, and start after the last one before it that
  // isn't.
  prove a_last == b_last
  same_meters_make_same_spans(a[..a.size - 1], b[..b.size - 1])
}

pub proof fn contains_each_meter(whole: Span, spans: [Span]) {
  claim spans.all(span => whole.contains(span)) == every meter: Int {
    if is_covered(spans, meter) { whole.covers(meter) }
  }

  prove every span in spans {
    is_covered(spans, span.start) and is_covered(spans, span.end - 1)
  }
}
