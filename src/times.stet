// Spans of time, and the hours during which a person or a room is available.
import json { Json }

// The length of an audition or a warmup.
pub type Minutes = Int
  where 5 <= it <= 120 and it % 5 == 0, "has to be a multiple of 5, from 5 to 120"

// A span includes its start but not its end, so one may begin just as another ends.
pub data Span { start: Moment, end: Moment } where start < end, "has to end after it starts"
pub Span is Json

pub fn Span.overlaps(self, other: Span) -> Bool { @start < other.end and other.start < @end }
pub fn Span.contains(self, other: Span) -> Bool { @start <= other.start and other.end <= @end }

pub spec fn Span.includes(self, moment: Moment) -> Bool { @start <= moment < @end }

pub spec fn Span.is_within(self, hours: [Span]) -> Bool {
  any open in hours { open.start <= @start and @end <= open.end }
}

pub type Hours = List<Span> where it.size <= 500, "can have at most 500 spans"

// Sorts the spans, and joins those that touch or overlap, so that a booking can run across the
// seam.
pub fn joined(hours: Hours) -> Hours {
  var spans = List<Span>()
  for span in hours.sorted_by(each => each.start) {
    if edit spans.last() is some(last) and span.start <= last.end {
      last.end = max(last.end, span.end)
    } else {
      spans.push(span)
    }
  }

  spans
}

// `hours` has to come from `joined`.
pub fn covers(hours: [Span], span: Span) -> Bool { hours.any(open => open.contains(span)) }
