// Finds which of a file's bytes are in holes, and so needn't be read.
import ./probe { Extent, Probe }

// Whether the file has only zeros from `start` up to `end`, or up to its own end if that's sooner.
pub spec fn are_zeros(contents: [u8], start: Int, end: Int) -> Bool {
  every at in 0..contents.size {
    if start <= at < end { contents[at] == 0 }
  }
}

// An answer is truthful if it skips only zeros. It may call anything data.
spec fn is_truthful(from: Int, answer: Extent?, contents: [u8]) -> Bool {
  are_zeros(contents, from, answer?.start else contents.size)
}

// Whether all the file system's answers so far are truthful, as they are if it has given none.
pub spec fn were_truthful(contents: [u8]) -> Bool {
  every Probe.next_data(_, from) returned answer { is_truthful(from, answer, contents) }
}

// Whether all the answers that cursors have been given are truthful.
pub spec fn answers_fit(contents: [u8]) -> Bool {
  every get_answer(from, _) returned answer { is_truthful(from, answer, contents) }
}

// The answer that reports no holes.
pub fn all_data(from: Int) -> Extent { Extent { start: from, end: Int.max_value() } }

// Where the file system can't say, everything may be data.
pub fn next_data(probe: Probe, from: Int) -> Extent? {
  probe.next_data(from) catch _ { all_data(from) }
}

// The file system's latest answer: a hole, and the run of data that follows it. A hole can be
// filled at any time, so a Cursor mustn't be kept from one look to the next.
pub type Cursor { hole_start: Int = 0, data_start: Int = 0, data_end: Int = 0 }

pub fn Cursor.new() -> Cursor { Cursor {} }

pub spec fn Cursor.fits(self, contents: [u8]) -> Bool {
  are_zeros(contents, @hole_start, @data_start)
}

// Whether the latest answer says what's at this offset.
pub fn Cursor.covers(self, at: Int) -> Bool { @hole_start <= at < @data_end }

// Makes the cursor's answer cover this offset. It calls `ask`, which answers as `next_data` does,
// only if the last answer doesn't, and then returns any run of data that was found.
pub fn Cursor.move_to(edit self, at: Int, ask: fn(Int) -> Extent?) -> Extent? {
  // Given truthful answers, it only keeps zeros as its hole, in whatever order it's moved.
  claim every contents: List<u8> {
    if (old self).fits(contents) and answers_fit(contents) { @fits(contents) }
  }

  // It keeps the hole that a new answer reports, and later has it without asking again.
  claim every get_answer(from, _) returned answer {
    from == at
      and result == answer
      and @hole_start == at
      and @data_start == (answer?.start else Int.max_value())
  }

  claim if old @hole_start <= at < old @data_end {
    get_answer never called and self == old self and result is none
  }

  if @covers(at) { return none }

  answer = get_answer(at, ask)
  run = answer else Extent { start: Int.max_value(), end: Int.max_value() }
  self = Cursor { hole_start: at, data_start: run.start, data_end: run.end }
  answer
}

// Whether all of these bytes are in the cursor's hole, and so are zeros.
pub fn Cursor.is_hole(self, at: Int, size: Size) -> Bool {
  claim every contents: List<u8> {
    if result and @fits(contents) { are_zeros(contents, at, at + size) }
  }

  // Its hole is never overlooked.
  claim if @hole_start <= at { result == (at + size <= @data_start) }

  @hole_start <= at and at + size <= @data_start
}

// Always call `ask` through this, so that claims can name its answers.
fn get_answer(from: Int, ask: fn(Int) -> Extent?) -> Extent? { ask(from) }
