// A set of clock readings that's quick to look things up in, however many entries it was made from.
import ./can_come { Reading }

pub data Span { from: Reading, to: Reading }

pub spec fn Span.has(self, reading: Reading) -> Bool { @from <= reading < @to }

pub type Spans { in_order: List<Span> }
  claim are_apart(@in_order)

spec fn are_apart(spans: [Span]) -> Bool {
  every i, span in spans {
    span.from < span.to and every j in 0..i { spans[j].to < span.from }
  }
}

pub spec fn Spans.has(self, reading: Reading) -> Bool { are_over(@in_order, reading) }

pub spec fn are_over(spans: [Span], reading: Reading) -> Bool {
  any span in spans { span.has(reading) }
}

// Joins the spans that touch or overlap.
pub fn Spans.new(spans: [Span]) -> Spans {
  proved require every span in spans { span.from < span.to }
  claim every reading: Reading { result.has(reading) == are_over(spans, reading) }

  var in_order = List<Span>()
  sorted = spans.sorted_by(span => span.from)
  for i, span in sorted {
    invariant if in_order.last() is some(last) { i > 0 and last.from <= sorted[i - 1].from }
    invariant every reading: Reading {
      are_over(in_order, reading) == are_over(sorted[..i], reading)
    }

    if in_order.last() is some(last) and span.from <= last.to {
      in_order[in_order.size - 1].to = max(last.to, span.to)
    } else {
      in_order.push(span)
    }
  }

  Spans { in_order }
}

// Returns whether the reading is in the set, and the next one for which that changes, if any.
pub fn Spans.look_up(self, reading: Reading) -> (Bool, Reading?) {
  claim if result.1 is some(edge) { edge > reading }
  claim every later: Reading {
    if later >= reading and (result.1 is not some(edge) or later < edge) { @has(later) == result.0 }
  }

  next =
    @in_order.get(@in_order.partition_point(span => span.to <= reading)) else return (false, none)
  if next.from <= reading { (true, next.to) } else { (false, next.from) }
}
