// What's true of all the saved rows together. A new server starts out so, and `State.rules` proves
// that every route and job keeps it so. Nothing here runs.
part of state

pub spec fn State.is_valid(self) -> Bool {
  @tile_jobs_are_valid()
    and @no_tile_is_skipped()
    and @disputes_are_valid()
    and @spots_are_as_drawn()
    and @no_box_is_in_two_spots()
    and @no_box_is_lost()
    and @no_paused_job_is_held()
    and @no_rejected_report_is_left()
    and @no_rejected_labeler_holds_a_tile()
    and @pictures_could_be_added()
}

pub proof fn new_state_is_valid() { claim State {}.is_valid() }

pub spec fn State.has_tile(self, id: Str, tile: Int) -> Bool {
  @pictures.row(id) is some(picture) and 0 <= tile < picture.grid.tile_count()
}

pub spec fn State.has_report(self, id: Str, tile: Int, labeler: Str) -> Bool {
  @reports.row((id, tile, labeler)) is not none
}

// A tile's job knows who has reported so far, and every report is of a tile that exists.
pub spec fn State.tile_jobs_are_valid(self) -> Bool {
  every id: Text, tile: Int {
    if @tile_jobs.row((id, tile)) is some(job) {
      @has_tile(id, tile)
        and not is_matched(@pictures, id)
        and job.places == 2
        and job.done_by.size < 2
        and every labeler: Text { @has_report(id, tile, labeler) == job.done_by.has(labeler) }
    } else {
      @has_tile(id, tile) or every labeler: Text { not @has_report(id, tile, labeler) }
    }
  }
}

pub spec fn State.has_two_reports(self, id: Str, tile: Int) -> Bool {
  any a: Text, b: Text {
    a != b and @has_report(id, tile, a) and @has_report(id, tile, b)
  }
}

// A tile is in the queue until two different labelers have reported it.
pub spec fn State.no_tile_is_skipped(self) -> Bool {
  every id: Text, tile: Int {
    if @has_tile(id, tile) and @tile_jobs.row((id, tile)) is none { @has_two_reports(id, tile) }
  }
}

// The reviewers' queue has the disputed spots, and nothing else.
pub spec fn State.disputes_are_valid(self) -> Bool {
  every id: Text, number: Int {
    spot = @spots.row((id, number))
    job = @dispute_jobs.row((id, number))
    (job is not none) == is_disputed(spot)
      and (if job is some(open) { open.places == 1 and open.done_by.is_empty() })
      and (if spot is not none { is_matched(@pictures, id) })
  }
}

// The saved box that has this id, in the whole picture's pixels.
pub spec fn State.drawn_box(self, id: Str, box: MarkId) -> Rect? {
  (try @reports.row((id, box.tile, box.labeler))).rects.get(box.number)
}

pub spec fn State.times_in_spot(self, id: Str, number: Int, box: MarkId) -> Int {
  spot = @spots.row((id, number)) else return 0
  spot.marks.count(mark => mark.id == box)
}

// A spot has only boxes that were reported, on the very same pixels.
pub spec fn State.spots_are_as_drawn(self) -> Bool {
  every id: Text, number: Int {
    if @spots.row((id, number)) is some(spot) {
      every mark in spot.marks { @drawn_box(id, mark.id) == some(mark.rect) }
    }
  }
}

pub spec fn State.no_box_is_in_two_spots(self) -> Bool {
  every id: Text, box: MarkId, number: Int {
    @times_in_spot(id, number, box) <= 1 and every other: Int {
      if other != number {
        @times_in_spot(id, number, box) + @times_in_spot(id, other, box) <= 1
      }
    }
  }
}

pub spec fn State.no_box_is_lost(self) -> Bool {
  every id: Text, box: MarkId {
    if is_matched(@pictures, id) and @drawn_box(id, box) is not none {
      any number: Int { @times_in_spot(id, number, box) > 0 }
    }
  }
}

pub spec fn State.no_paused_job_is_held(self) -> Bool {
  queue.has_no_paused_holds(@tile_jobs, @pictures)
    and queue.has_no_paused_holds(@dispute_jobs, @pictures)
}

// A spot has only boxes of saved reports, so none of a rejected labeler's is in one either.
pub spec fn State.no_rejected_report_is_left(self) -> Bool {
  every id: Text, tile: Int, labeler: Text {
    if is_rejected(@pictures, id, labeler) { not @has_report(id, tile, labeler) }
  }
}

pub spec fn State.no_rejected_labeler_holds_a_tile(self) -> Bool {
  queue.has_no_rejected_holds(@tile_jobs, @pictures)
}

// A Grid's type has the other limits.
pub spec fn State.pictures_could_be_added(self) -> Bool {
  every id: Text {
    if @pictures.row(id) is some(picture) {
      picture.url.size <= 2_000 and is_web_address(picture.url) and picture.grid.tile_count() <= 256
    }
  }
}

pub spec fn State.region_of(self, id: Str, tile: Int) -> Rect? {
  grid = (try @pictures.row(id)).grid
  if 0 <= tile < grid.tile_count() { grid.tile(tile) } else { none }
}

pub spec fn State.is_worked_on(self, id: Str, tile: Int, labeler: Str) -> Bool {
  @has_report(id, tile, labeler)
    or (@tile_jobs.row((id, tile)) is some(job) and job.is_held_by(labeler))
}

// While a labeler holds a tile or has a report of it, it has the pixels that they were sent to.
pub spec fn no_tile_moves_under_a_labeler(before: State, after: State) -> Bool {
  every id: Text, tile: Int, labeler: Text {
    if after.is_worked_on(id, tile, labeler) {
      after.region_of(id, tile) == before.region_of(id, tile)
    }
  }
}

pub proof fn no_spot_has_a_rejected_box(state: State, id: Text, number: Int) {
  require state.is_valid()
  claim if state.spots.row((id, number)) is some(spot) {
    every mark in spot.marks { not is_rejected(state.pictures, id, mark.id.labeler) }
  }
}
