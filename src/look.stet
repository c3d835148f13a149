// A look is one reading of the scan, which finds the state of every tile. Its three passes are in
// look_passes.stet, and the terms that its claims use are in look_spec.stet.
part of scan_file

pub fn ScanFile.look(self) -> Grid {
  claim never uses files except [files.read, HolesAndCache]

  // The cursor is never told of a hole that the file system didn't report.
  claim every contents: List<u8> {
    not holes.were_truthful(contents) or holes.answers_fit(contents)
  }

  // In a file that stays the same, a tile that's found finished has both its stamps, even if the
  // file system lies about its holes.
  claim every contents: List<u8> {
    if succeeds and io.holds(@file.name, contents) { is_backed_by(result, contents, @layout) }
  }

  // If it doesn't lie, every tile is found in the state that its stamps give it.
  claim every contents: List<u8> {
    if succeeds and io.holds(@file.name, contents) and holes.were_truthful(contents) {
      describes(result, contents, @layout)
    }
  }

  // Whatever is written meanwhile, a planned tile is never found skipped.
  claim if succeeds { agrees_with_plan(result, @plan) }

  @prefetch_stamps()
  @look_with(from => @next_data(from))
}

// Takes a look that learns of holes from `next_data`, so that tests can give their own answers.
fn ScanFile.look_with(self, next_data: fn(Int) -> Extent?) -> Grid {
  claim every contents: List<u8> {
    if succeeds and io.holds(@file.name, contents) and holes.answers_fit(contents) {
      describes(result, contents, @layout)
    }
  }

  claim every contents: List<u8> {
    if succeeds and io.holds(@file.name, contents) { is_backed_by(result, contents, @layout) }
  }

  // No survey's findings are returned without being confirmed.
  claim if succeeds {
    ScanFile.confirm returned _ and ScanFile.recheck_unplanned returned _
  }

  claim if succeeds { agrees_with_plan(result, @plan) }

  var grid = @survey(next_data)
  @confirm(edit grid)
  @recheck_unplanned(edit grid, next_data)

  // This comes last, so that it also catches a file that was swapped during the survey.
  if not @is_still_there() { fail ScanGone {} }
  grid
}
