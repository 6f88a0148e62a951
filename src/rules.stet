// The rules that every change to the stored data follows. A change that breaks one saves nothing.
part of state

pub State is saved_state.Stored {
  keeps_members = true
  keeps_jobs = true

  fn rules(before: State, after: State, edit tx: Tx) {
    // A new table won't compile until it's listed here, so that its rules aren't forgotten.
    State {
      pictures: _,
      tile_jobs: _,
      reports: _,
      spots: _,
      dispute_jobs: _,
      tallies: _,
      set_aside: _,
    } = after

    guard_managers(before, after, edit tx)
    guard_pictures(before, after, edit tx)
    guard_reports(before, after, edit tx)
    guard_spots(before, after, edit tx)
    guard_queues(before, after, edit tx)

    // A `proved require` never runs, and is proved of every route and job.
    if not tx.skips_proof {
      proved require if before.is_valid() { no_tile_moves_under_a_labeler(before, after) }

      // One line for each part of `is_valid`, which is too large to prove at once.
      proved require if before.is_valid() { after.tile_jobs_are_valid() }
      proved require if before.is_valid() { after.no_tile_is_skipped() }
      proved require if before.is_valid() { after.disputes_are_valid() }
      proved require if before.is_valid() { after.spots_are_as_drawn() }
      proved require if before.is_valid() { after.no_box_is_in_two_spots() }
      proved require if before.is_valid() { after.no_box_is_lost() }
      proved require if before.is_valid() { after.no_paused_job_is_held() }
      proved require if before.is_valid() { after.no_rejected_report_is_left() }
      proved require if before.is_valid() { after.no_rejected_labeler_holds_a_tile() }
      proved require if before.is_valid() { after.pictures_could_be_added() }
      proved require if before.is_valid() { after.is_valid() }  // in case a part isn't listed
    }
  }
}

fn guard_managers(before: State, after: State, edit tx: Tx) {
  if tx.role == Role.manager.rank {
    // Only a manager disables anyone, so this leaves the team at least one.
    stays_enabled = tx.members.get(tx.user_id)?.disabled != true
    tx.guard_rule("a manager is still enabled after their own change", stays_enabled)
  } else {
    tx.guard_rule("only a manager adds or removes a picture", is_kept(before, after, _ => true))
    tx.guard_rule(
      "only a manager pauses or resumes a picture",
      is_kept(before, after, it => it.is_paused),
    )
    tx.guard_rule("only a manager rejects a labeler", is_kept(before, after, it => it.rejected))
    tx.guard_rule(
      "only a manager corrects a picture",
      is_kept(before, after, it => (it.url, it.grid)),
    )
  }
}

// Whether every picture has this part as it was. One that's added or removed doesn't.
fn is_kept<T: Equal + Owned>(before: State, after: State, part: fn(Picture) -> T) -> Bool {
  after.pictures.all_changes(before.pictures, (_, old_picture, new_picture) => {
    old_picture.map(part) == new_picture.map(part)
  })
}

fn guard_pictures(before: State, after: State, edit tx: Tx) {
  is_followed = do_pictures_follow_their_stages(before, after)
  tx.guard_rule("a picture is withdrawn only before its last report, or matched after", is_followed)
  proved require if not tx.skips_proof and before.is_valid() { is_followed }

  tx.guard_rule(
    "a tile that's reported or held keeps its region",
    do_worked_tiles_stay(before, after),
  )
}

// A picture is labeled and then matched, and only a rejection takes it back. It can be paused or
// corrected at any stage.
fn do_pictures_follow_their_stages(before: State, after: State) -> Bool {
  after.pictures.all_changes(before.pictures, (id, old_picture, new_picture) => {
    was = old_picture else return not is_matched(after.pictures, id)
    picture = new_picture else return before.tile_jobs.count_under(id) > 0
    if picture == Picture { ..was, is_paused: picture.is_paused } { return true }
    if picture == Picture { ..was, url: picture.url, grid: picture.grid } { return true }
    if is_rejection(was, picture) { return after.tile_jobs.count_under(id) > 0 }
    picture == Picture { ..was, is_matched: true } and after.tile_jobs.count_under(id) == 0
  })
}

// Whether one more labeler is rejected, and the picture is to be matched again.
fn is_rejection(was: Picture, picture: Picture) -> Bool {
  labeler = picture.rejected.last() else return false
  picture == Picture { ..was, is_matched: false, rejected: was.rejected + [labeler] }
}

fn do_worked_tiles_stay(before: State, after: State) -> Bool {
  after.pictures.all_changes(before.pictures, (id, old_picture, new_picture) => {
    (was, grid) = ((old_picture else return true).grid, (new_picture else return true).grid)
    grid == was or every tile in 0..was.tile_count() {
      is_held = after.tile_jobs.get((id, tile)) is some(job) and not job.holds.is_empty()
      was.shares_tile(grid, tile) or (not is_held and after.reports.count_under((id, tile)) == 0)
    }
  })
}

fn guard_reports(before: State, after: State, edit tx: Tx) {
  if tx.role != Role.labeler.rank {
    tx.guard_rule("only a labeler reports", is_no_report_made(before, after))
  }

  by_holders = are_reports_by_holders(before, after, tx.user_id)
  tx.guard_rule(
    "a report is made by its tile's holder, and stays unless it's withdrawn or rejected",
    by_holders,
  )

  proved require if not tx.skips_proof and before.is_valid() { by_holders }
}

fn is_no_report_made(before: State, after: State) -> Bool {
  after.reports.all_changes(before.reports, (_, _, new_report) => new_report is none)
}

fn are_reports_by_holders(before: State, after: State, caller: Str) -> Bool {
  after.reports.all_changes(before.reports, ((id, tile, labeler), old_report, new_report) => {
    if new_report is none {
      is_withdrawn = not after.pictures.has(id) and not is_matched(before.pictures, id)
      return is_withdrawn or is_rejected(after.pictures, id, labeler)
    }

    is_held = before.tile_jobs.get((id, tile)) is some(job) and job.is_held_by(labeler)
    old_report is none and is_held and labeler == caller
  })
}

fn guard_spots(before: State, after: State, edit tx: Tx) {
  by_matching = are_spots_added_by_matching(before, after)
  tx.guard_rule("a picture is matched once, after all its tiles are done", by_matching)
  proved require if not tx.skips_proof and before.is_valid() { by_matching }

  tx.guard_rule(
    "a spot changes only when the reviewer who holds it settles it",
    are_spots_settled_by_holders(before, after, tx.user_id, tx.role),
  )
  tx.guard_rule(
    "only a verdict from before a rejection stands, and just once",
    are_verdicts_kept(before, after),
  )
}

fn are_spots_added_by_matching(before: State, after: State) -> Bool {
  after.spots.all_changes(before.spots, ((id, _), old_spot, _) => {
    old_spot is not none
      or (not is_matched(before.pictures, id)
        and is_matched(after.pictures, id)
        and after.tile_jobs.count_under(id) == 0)
  })
}

fn are_spots_settled_by_holders(before: State, after: State, caller: Str, rank: Int) -> Bool {
  after.spots.all_changes(before.spots, (key, old_spot, new_spot) => {
    spot = new_spot else return not is_matched(after.pictures, key.0)
    :reviewed(verdict) = spot.outcome else return old_spot is none

    // See `are_verdicts_kept`.
    if old_spot is none { return has_rejection(before.pictures, key.0) }
    is_open = old_spot is some(was) and was.outcome is :disputed(_) and was.marks == spot.marks
    is_held = before.dispute_jobs.get(key) is some(job) and job.is_held_by(caller)
    is_open and is_held and verdict.reviewer == caller and rank >= Role.reviewer.rank
  })
}

// A rejection sets a picture's verdicts aside, and the next matching may use only those.
fn are_verdicts_kept(before: State, after: State) -> Bool {
  by_picture = after.pictures.all_changes(before.pictures, (id, _, new_picture) => {
    if new_picture is none { return not after.set_aside.has(id) }
    match (is_matched(before.pictures, id), is_matched(after.pictures, id)) {
      (true, false) => after.set_aside_in(id) == verdicts_in_spots(before, id)
      (false, true) if has_rejection(before.pictures, id) => not after.set_aside.has(id)
        and Set.of(before.set_aside_in(id)).has_all(Set.of(verdicts_in_spots(after, id)))
      else => true
    }
  })

  by_row = after.set_aside.all_changes(before.set_aside, (id, _, new_verdicts) => {
    if new_verdicts is none {
      return is_matched(after.pictures, id) or not after.pictures.has(id)
    }

    is_matched(before.pictures, id) and not is_matched(after.pictures, id)
  })

  by_picture and by_row
}

// This is how the rule checks `reject_reports`, which gets its verdicts from the spots that it has
// removed. Calling this there would read them all twice.
fn verdicts_in_spots(state: State, id: Str) -> List<SetAside> {
  state.spots.all().under(id).filter_map(row => SetAside.of(row.value()))
}

fn guard_queues(before: State, after: State, edit tx: Tx) {
  tx.guard_rule("a tile is queued until it has two reports", are_tiles_queued(before, after))
  tx.guard_rule("a spot is queued just while it's disputed", are_disputes_queued(before, after))
  tx.guard_rule("nobody holds a job of a paused picture", are_paused_jobs_free(before, after))
  tx.guard_rule(
    "a rejected labeler has no report, tile or spot in the picture",
    are_rejected_out(before, after),
  )
}

fn are_tiles_queued(before: State, after: State) -> Bool {
  by_picture = after.pictures.all_changes(before.pictures, (id, old_picture, new_picture) => {
    picture = new_picture
      else return after.tile_jobs.count_under(id) == 0 and after.reports.count_under(id) == 0
    count = picture.grid.tile_count()
    was = old_picture else return every tile in 0..count { after.tile_jobs.has((id, tile)) }
    was.grid == picture.grid or every tile in 0..max(was.grid.tile_count(), count) {
      after.is_tile_accounted_for(id, tile)
    }
  })

  by_job = after.tile_jobs.all_changes(before.tile_jobs, ((id, tile), old_job, new_job) => {
    is_same_but_for_holds(old_job, new_job) or after.is_tile_accounted_for(id, tile)
  })

  by_report = after.reports.all_changes(before.reports, ((id, tile, _), _, _) => {
    after.is_tile_accounted_for(id, tile)
  })

  by_picture and by_job and by_report
}

// Claiming a job or giving it back needs no look at the disk.
fn is_same_but_for_holds(old_job: Job?, new_job: Job?) -> Bool {
  old_job?.places == new_job?.places and old_job?.done_by == new_job?.done_by
}

// A tile either has both of its reports, or has a job that knows who has reported so far.
fn State.is_tile_accounted_for(self, id: Str, tile: Int) -> Bool {
  reported = @reports.count_under((id, tile))
  exists = @pictures.get(id) is some(picture) and 0 <= tile < picture.grid.tile_count()
  job = @tile_jobs.get((id, tile))
    else return reported == if exists { labelers_per_tile } else { 0 }
  exists
    and job.places == labelers_per_tile
    and reported == job.done_by.size < labelers_per_tile
    and job.done_by.all(labeler => @reports.has((id, tile, labeler)))
}

fn are_disputes_queued(before: State, after: State) -> Bool {
  by_spot = after.spots.all_changes(before.spots, (key, _, spot) => {
    after.dispute_jobs.has(key) == is_disputed(spot)
  })

  by_job = after.dispute_jobs.all_changes(before.dispute_jobs, (key, old_job, new_job) => {
    if is_same_but_for_holds(old_job, new_job) { return true }
    job = new_job else return not is_disputed(after.spots.get(key))
    job.places == 1 and job.done_by.is_empty() and is_disputed(after.spots.get(key))
  })

  by_spot and by_job
}

fn are_paused_jobs_free(before: State, after: State) -> Bool {
  is_no_paused_job_held(before, after, before.tile_jobs, after.tile_jobs)
    and is_no_paused_job_held(before, after, before.dispute_jobs, after.dispute_jobs)
}

fn is_no_paused_job_held(before: State, after: State, old_jobs: Queue, jobs: Queue) -> Bool {
  by_picture = after.pictures.all_changes(before.pictures, (id, _, _) => {
    not is_paused(after.pictures, id) or queue.held_jobs(jobs, id).is_empty()
  })

  by_job = jobs.all_changes(old_jobs, ((id, _), _, new_job) => {
    job = new_job else return true
    job.holds.is_empty() or not is_paused(after.pictures, id)
  })

  by_picture and by_job
}

fn are_rejected_out(before: State, after: State) -> Bool {
  by_picture = after.pictures.all_changes(before.pictures, (id, old_picture, new_picture) => {
    picture = new_picture else return true
    if old_picture is none or old_picture?.rejected == some(picture.rejected) { return true }
    jobs = after.tile_jobs.all().under(id).values()
    after.spots.count_under(id) == 0 and picture.rejected.all(labeler => {
      after.reports.count_by(it => it.labeler_and_picture, (labeler, id)) == 0
        and not jobs.any(job => job.is_held_by(labeler))
    })
  })

  // Only a tile's holder can report it.
  by_job = after.tile_jobs.all_changes(before.tile_jobs, ((id, _), _, new_job) => {
    job = new_job else return true
    not job.holds.any(hold => is_rejected(after.pictures, id, hold.worker))
  })

  by_picture and by_job
}

fn is_disputed(spot: Spot?) -> Bool { spot is some(found) and found.outcome is :disputed(_) }
