// Some neighboring tokens of an address, and how it would be split if they were typed as its city.

import ./content { flattened }
import ./spacing { continues_street }
import ./vocabulary { Vocabulary }

// A point in an address, which comes after `offset` tokens of one segment.
pub data Boundary { segment: Size, offset: Size }

pub fn Boundary.is_within(self, segments: [List<Text>]) -> Bool {
  @segment < segments.size and @offset <= segments[@segment].size
}

pub data Span { start: Boundary, end: Boundary }

pub fn Span.is_within(self, segments: [List<Text>]) -> Bool {
  @start.is_within(segments)
    and @end.is_within(segments)
    and (@has_separator() or (@start.segment == @end.segment and @start.offset <= @end.offset))
}

pub fn Span.has_separator(self) -> Bool { @start.segment < @end.segment }

// Returns the position in the whole address of each segment's first token.
pub fn segment_starts(segments: [List<Text>]) -> List<Size> {
  claim result.size == segments.size

  var starts = List<Size>(), count: Size = 0
  for tokens in segments {
    starts.push(count)
    count = Size.of(count + tokens.size) else panic("the tokens fit in memory")
  }

  starts
}

// Returns where it starts and ends in the whole address. `starts` is from segment_starts.
pub fn Span.positions(self, starts: [Size]) -> (Int, Int) {
  require @start.segment < starts.size and @end.segment < starts.size

  (starts[@start.segment] + @start.offset, starts[@end.segment] + @end.offset)
}

// Returns the span's tokens in each of its segments.
pub fn Span.stretches(self, segments: [List<Text>]) -> List<List<Text>> {
  require @is_within(segments)
  claim @before(segments) + flattened(result) + @after(segments)
    == flattened(segments[@start.segment..@end.segment + 1])

  if not @has_separator() {
    return [segments[@start.segment][@start.offset..@end.offset]]
  }

  var stretches: List<List<Text>> = [segments[@start.segment][@start.offset..]]
  stretches.extend(segments[@start.segment + 1..@end.segment])
  stretches.push(segments[@end.segment][..@end.offset])
  stretches
}

// Returns the tokens that come before it in its first segment.
fn Span.before(self, segments: [List<Text>]) -> [Text] {
  require @is_within(segments)

  segments[@start.segment][..@start.offset]
}

// Returns the tokens that come after it in its last segment.
pub fn Span.after(self, segments: [List<Text>]) -> [Text] {
  require @is_within(segments)

  segments[@end.segment][@end.offset..]
}

// Returns the segments as they'd be if commas had been typed around a city. That never joins the
// street, even if it's Northeast.
pub fn with_commas(segments: [List<Text>], city: Span, vocabulary: Vocabulary) -> List<List<Text>> {
  require city.is_within(segments)
  claim flattened(result) == flattened(segments)

  (first, last) = (city.start.segment, city.end.segment)
  (before, after) = (city.before(segments), city.after(segments))
  stretches = city.stretches(segments)
  name = stretches.flatten()
  prove name == flattened(stretches)
  prove flattened(segments)
    == flattened(segments[..first])
      + flattened(segments[first..last + 1])
      + flattened(segments[last + 1..])

  var parted = copy segments[..first]
  if edit parted.last() is some(previous) and continues_street(previous, before, vocabulary) {
    previous.extend(before)
  } else if not before.is_empty() {
    parted.push(before)
  }

  prove flattened(parted) == flattened(segments[..first]) + before
  parted.push(name)
  if not after.is_empty() { parted.push(after) }
  parted + segments[last + 1..]
}

// Returns the segments as they'd be if no separator had been typed inside a city.
pub fn without_separators(segments: [List<Text>], city: Span) -> List<List<Text>> {
  require city.is_within(segments)
  claim flattened(result) == flattened(segments)

  (first, last) = (city.start.segment, city.end.segment)
  var joined = copy segments[..first]
  joined.push(segments[first..last + 1].flatten())
  joined + segments[last + 1..]
}
