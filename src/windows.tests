import random
import ./samples { at, gap, opening }

test "gaps narrow a whole chain of visits, from both ends" {
  hourly = [8, 9, 10, 11, 12, 13].map(hour => opening("a", at(0, hour)))
  var windows = List.filled(3, Window(hourly))
  expect narrow(edit windows, [gap(1, 2, 90m), gap(0, 1, 90m)])
  expect windows.map(window => window.openings.map(each_one => each_one.start))
    == [[at(0, 8), at(0, 9)], [at(0, 10), at(0, 11)], [at(0, 12), at(0, 13)]]
}

test "gaps that contradict each other leave nothing" {
  daily = List.filled_by(100, day => opening("a", at(day, 9)))
  var windows = List.filled(3, Window(daily))
  expect not narrow(edit windows, [gap(0, 1, 48h), gap(1, 2, 48h), gap(0, 2, most: 72h)])
}

test "a window's extent says which of its first openings are left, however it was narrowed" {
  hourly = [8, 9, 10, 11].map(hour => opening("a", at(0, hour)))
  var window = Window(hourly)
  window.start_from(at(0, 9))
  expect window.extent() == Extent { skipped: 1, size: 3 }
  window.keep_only(1)
  expect window.extent() == Extent { skipped: 2, size: 1 } and window.openings == hourly[2..3]
}

type Hours = Int where 0 <= it <= 8

fn openings_of(times: [(Hours, Hours)]) -> List<Opening> {
  times.sorted().map(((start, length)) => opening("a", at(0, start), 1h * (length + 1)))
}

test "no pair that respects a gap is dropped" (
  firsts: List<(Hours, Hours)>,
  thens: List<(Hours, Hours)>,
  least: Hours,
  slack: Hours,
) {
  before = openings_of(firsts)
  after = openings_of(thens)
  var windows = [Window(before), Window(after)]
  is_possible = narrow(edit windows, [gap(0, 1, 1h * least, 1h * (least + slack))])
  for first in before {
    for then in after {
      if 1h * least <= then.start - first.end <= 1h * (least + slack) {
        expect is_possible and windows[0].openings.has(first) and windows[1].openings.has(then)
      }
    }
  }
}

// The search takes a window that's left as a sign that something fits, and is slow if nothing does.
test "once the later visits are placed, an earlier one is left an opening only if one fits" {
  var rng = random.new(u64(each(0..1_000)))
  before = openings_of(List.filled_by(6, _ => (Hours(rng.below(9)), Hours(rng.below(9)))))
  placed = List.filled_by(2, _ => opening("b", at(0, 4 + rng.below(12))))
  slack = 1h * rng.below(3)
  var windows = [Window(before), Window(placed[..1]), Window(placed[1..])]
  expect narrow(edit windows, [gap(0, 1, 1h, 1h + slack), gap(0, 2, 1h, 1h + slack)])
    == before.any(first => placed.all(then => 1h <= then.start - first.end <= 1h + slack))
}
