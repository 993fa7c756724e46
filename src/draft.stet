// An address while its parts are being found. A finder can only mark tokens, so whatever it
// decides, none is lost, changed or moved.

import ./content { flattened }
import ./digits { have_no_digits }
import ./layout { Part }

// Tokens of one segment that belong to one part. A run is free until it's given a part.
pub data Run { part: Part?, tokens: List<Text>, starts_segment: Bool }

pub fn Run.is_free(self) -> Bool { @part is none }

pub spec fn tokens_of(runs: [Run]) -> [Text] { runs.flat_map(run => run.tokens) }

// Returns some of the tokens as a run of their own, or no run if there are none.
fn Run.section(self, start: Size, end: Size, part: Part?) -> List<Run> {
  require start <= end <= @tokens.size
  claim tokens_of(result) == @tokens[start..end]

  if start == end { return [] }
  [Run { part, tokens: @tokens[start..end], starts_segment: @starts_segment and start == 0 }]
}

fn Run.split(self, part: Part, size_at: pure fn(Size) -> Size?) -> List<Run> {
  claim tokens_of(result) == @tokens
  claim every run in result { run.part == part or run.part == @part }

  var sections = List<Run>(), done: Size = 0
  for at in 0..@tokens.size {
    invariant done <= @tokens.size and tokens_of(sections) == @tokens[..done]

    if at >= done and size_at(at) is some(size) {
      sections += @section(done, at, @part) + @section(at, at + size, part)
      done = at + size
    }
  }

  sections + @section(done, @tokens.size, @part)
}

pub type Draft { pub readonly runs: List<Run> }
  claim every pub method { tokens_of(@runs) == tokens_of(old @runs) }
  // The key leaves the country's name out, so no number may be taken for it.
  claim every run in @runs { run.part != :country or have_no_digits(run.tokens) }

pub fn Draft.new(segments: [List<Text>]) -> Draft {
  claim tokens_of(result.runs) == flattened(segments)

  Draft { runs: segments.map(tokens => Run { part: none, tokens, starts_segment: true }) }
}

// Gives a part to some of a run's tokens, which splits that run.
pub fn Draft.mark(edit self, index: Size, start: Size, end: Size, part: Part?) {
  require index < @runs.size and start <= end <= @runs[index].tokens.size
  proved require part != :country or have_no_digits(@runs[index].tokens[start..end])

  run = @runs[index]
  sections = run.section(0, start, run.part)
    + run.section(start, end, part)
    + run.section(end, run.tokens.size, run.part)

  @runs = @runs[..index] + sections + @runs[index + 1..]
}

pub fn Draft.mark_run(edit self, index: Size, part: Part) {
  require index < @runs.size
  proved require part != :country

  @runs[index].part = part
}

// Marks every match in the free runs. `size_at` is given a run's tokens, a position and the next
// run's tokens, and returns the size of the match that starts there.
pub fn Draft.mark_each(edit self, part: Part, size_at: pure fn([Text], Size, [Text]) -> Size?) {
  proved require part != :country

  var marked = List<Run>()
  for index, run in @runs {
    if run.is_free() {
      next = if @runs.get(index + 1) is some(following) { following.tokens[..] } else { [] }
      marked += run.split(part, at => size_at(run.tokens, at, next))
    } else {
      marked.push(run)
    }
  }

  @runs = marked
}

// Returns the index of the first run that has this part.
pub fn Draft.find(self, part: Part) -> Size? {
  claim if result is some(index) { index < @runs.size }

  try @runs.find_where(run => run.part == part)
}

// Returns the index of the postal code, or of the country's name if that stands just before it.
pub fn Draft.start_of_code(self) -> Size? {
  code = try @find(:postal_code)
  if @find(:country) is some(country) and country + 1 == code { country } else { code }
}

pub fn Draft.has(self, part: Part) -> Bool { @find(part) is not none }

// Returns the tokens of the first run that has this part.
pub fn Draft.tokens_in(self, part: Part) -> [Text]? { @runs[try @find(part)].tokens[..] }

// Returns the part of each token in the address.
pub fn Draft.token_parts(self) -> List<Part?> {
  var parts = List<Part?>()
  for run in @runs { parts.grow_by(run.tokens.size, run.part) }
  parts
}

// Returns the index of the run that has the token at this position in the address.
pub fn Draft.run_at(self, position: Int) -> Size? {
  claim if result is some(index) { index < @runs.size }

  var left = position
  for index, run in @runs {
    if left < run.tokens.size { return index }
    left -= run.tokens.size
  }

  none
}
