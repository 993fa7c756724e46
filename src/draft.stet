// An address while its parts are being found. A finder can only mark tokens, so whatever it
// decides, none is lost, changed or moved.

import ./layout { Part }

// Tokens of one segment that belong to one part. A run is free until it's given a part.
pub data Run { part: Part?, tokens: List<Text>, starts_segment: Bool }

pub fn Run.is_free(self) -> Bool { @part is none }

// Returns some of the tokens as a run of their own, or no run if there are none.
fn Run.section(self, start: Size, end: Size, part: Part?) -> List<Run> {
  require start <= end <= @tokens.size

  if start == end { return [] }
  [Run { part, tokens: @tokens[start..end], starts_segment: @starts_segment and start == 0 }]
}

pub type Draft { pub readonly runs: List<Run> }

pub fn Draft.new(segments: [List<Text>]) -> Draft {
  Draft { runs: segments.map(tokens => Run { part: none, tokens, starts_segment: true }) }
}

// Gives a part to some of a run's tokens, which splits that run.
pub fn Draft.mark(edit self, index: Size, start: Size, end: Size, part: Part?) {
  require index < @runs.size and start <= end <= @runs[index].tokens.size

  run = @runs[index]
  sections = run.section(0, start, run.part)
    + run.section(start, end, part)
    + run.section(end, run.tokens.size, run.part)

  @runs = @runs[..index] + sections + @runs[index + 1..]
}

pub fn Draft.mark_run(edit self, index: Size, part: Part) {
  require index < @runs.size

  @runs[index].part = part
}

// Returns the index of the first run that has this part.
pub fn Draft.find(self, part: Part) -> Size? {
  claim if result is some(index) { index < @runs.size }

  try @runs.find_where(run => run.part == part)
}

pub fn Draft.has(self, part: Part) -> Bool { @find(part) is not none }
