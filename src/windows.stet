// Narrows down the openings that each visit could still take. This only ever drops openings that no
// itinerary can use, so the search that relies on it misses nothing.
import ./itinerary { Opening }
import ./request { Gap }

// A run of one visit's openings, in order of their starts. None lasts more than `length_limit`.
pub type Window {
  pub readonly openings: [Opening],
  pub readonly length_limit: Duration,
  skipped: Size = 0,
}

pub fn Window.new(openings: [Opening]) -> Window {
  var longest = 0m
  for opening in openings { longest = max(longest, opening.end - opening.start) }
  Window { openings, length_limit: longest }
}

// Which of the openings that a window began with are still in it. Two extents can only be compared
// if both windows were narrowed from the same one.
pub data Extent { skipped: Size, size: Size }

pub fn Window.extent(self) -> Extent { Extent { skipped: @skipped, size: @openings.size } }

pub fn Window.is_empty(self) -> Bool { @openings.is_empty() }

// Narrowing may have dropped the longest openings that the window began with.
pub fn Window.longest(self) -> Duration {
  var longest = 0m
  for opening in @openings {
    longest = max(longest, opening.end - opening.start)
    if longest == @length_limit { break }
  }

  longest
}

// ## The earliest and latest times in a window that isn't empty

pub fn Window.first_start(self) -> Moment { @openings[0].start }

pub fn Window.last_start(self) -> Moment { @openings[@openings.size - 1].start }

// Openings differ in length, so the first to start may not be the first to end.
pub fn Window.first_end(self) -> Moment {
  var end = @openings[0].end
  for opening in @openings {
    if opening.start >= end { break }
    end = min(end, opening.end)
  }

  end
}

pub fn Window.last_end(self) -> Moment {
  var end = @openings[0].end
  for opening in reverse @openings {
    if opening.start + @length_limit <= end { break }
    end = max(end, opening.end)
  }

  end
}

// ## Narrowing

fn Window.skip(edit self, count: Size) {
  @openings = @openings[count..]
  @skipped += count
}

// Keeps just the opening at this position.
pub fn Window.keep_only(edit self, at: Size) {
  @skip(at)
  @openings = @openings[..1]
  @length_limit = @openings[0].end - @openings[0].start
}

pub fn Window.start_from(edit self, earliest: Moment) {
  @skip(@openings.partition_point(opening => opening.start < earliest))
}

pub fn Window.start_by(edit self, latest: Moment) {
  @openings = @openings[..@openings.partition_point(opening => opening.start <= latest)]
}

pub fn Window.end_by(edit self, latest: Moment) {
  @start_by(latest)
  while @openings.last() is some(last) and last.end > latest {
    @openings = @openings[..@openings.size - 1]
  }
}

// Both the first and the last opening are held to both limits. Otherwise a long opening could meet
// one and a short opening the other, and a window with nothing that fits would seem to have some.
fn Window.end_between(edit self, earliest: Moment, latest: Moment) {
  @start_from(earliest - @length_limit)
  @start_by(latest)
  while @openings.first() is some(first) and not (earliest <= first.end <= latest) { @skip(1) }

  while @openings.last() is some(last) and not (earliest <= last.end <= latest) {
    @openings = @openings[..@openings.size - 1]
  }
}

// Trims each visit's window until the gaps trim no more. Returns false if a visit is left with no
// openings. If it returns true and each window has just one, then those respect every gap.
pub fn narrow(edit windows: [Window], gaps: [Gap]) -> Bool {
  if windows.any(window => window.is_empty()) { return false }
  loop {
    size_before = total_size(windows)
    for gap in gaps {
      windows[gap.then].start_from(windows[gap.first].first_end() + gap.least)
      if gap.most is some(most) {
        windows[gap.then].start_by(windows[gap.first].last_end() + most)
      }

      if windows[gap.then].is_empty() { return false }

      earliest_end = match gap.most {
        some(most) => windows[gap.then].first_start() - most
        none => windows[gap.first].first_start()
      }

      windows[gap.first].end_between(earliest_end, windows[gap.then].last_start() - gap.least)
      if windows[gap.first].is_empty() { return false }
    }

    if total_size(windows) == size_before { return true }
  }
}

fn total_size(windows: [Window]) -> Int { windows.sum(window => window.openings.size) }
