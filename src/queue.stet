// Work that's waiting for people: who has done each job, and who holds it now.
import error
import server/store
import ./geometry { Box, Rect }
import ./state { Pictures }

// After this long, someone else may take a worker's place. Until they do, the worker keeps it.
pub const lease = 30m

pub data Hold { worker: Text, until: Moment }

pub type Places = Int where 1 <= it <= 2

// Matching works on pairs, so this can't simply be raised. The claims spell out their own 2.
pub const labelers_per_tile = 2

// A job has a place for each of the different workers that it needs.
pub type Job {
  pub readonly places: Places,
  pub readonly done_by: List<Text> = [],
  pub readonly holds: List<Hold> = [],
}
  claim @done_by.size + @holds.size <= @places
  // Nobody does a job twice.
  claim @done_by.size < 2 or @done_by[0] != @done_by[1]
  // allow(slow-guard): a job has at most two places.
  claim every hold in @holds { not @done_by.has(hold.worker) }

pub Job is store.Row, Equal

pub fn Job.new(places: Places) -> Job { Job { places } }

// The job of a tile that has just this labeler's report.
pub fn Job.half_done(labeler: Str) -> Job { Job { places: labelers_per_tile, done_by: [labeler] } }

pub fn Job.is_held_by(self, worker: Str) -> Bool { @holds.any(hold => hold.worker == worker) }

// Gives the worker a place, or renews the one that they hold. Returns false if they can't have one.
pub fn Job.claim(edit self, worker: Str, now: Moment) -> Bool {
  claim if result { @is_held_by(worker) } else { self == old self }
  claim @done_by == old @done_by and @places == old @places

  // Nobody loses their place before their time is up.
  claim every hold in old @holds {
    if now < hold.until { @is_held_by(hold.worker) }
  }

  claim every other: Text {
    if other != worker and @is_held_by(other) { (old self).is_held_by(other) }
  }

  if @done_by.has(worker) { return false }
  var others = @holds.filter(hold => hold.worker != worker)
  if @done_by.size + others.size == @places {
    _ = others.remove(others.find_where(hold => hold.until <= now) else return false)
  }

  others.push(Hold { worker, until: now + lease })
  @holds = others
  true
}

pub fn Job.release(edit self, worker: Str) { @holds.retain(hold => hold.worker != worker) }

// Frees the worker's place, whether they hold it or have done the job.
pub fn Job.forget(edit self, worker: Str) {
  claim @is_without(old self, worker)

  @holds.retain(hold => hold.worker != worker)
  @done_by.retain(other => other != worker)
}

pub spec fn Job.is_without(self, was: Job, worker: Str) -> Bool {
  @places == was.places
    and @done_by.size <= was.done_by.size
    and @holds.size <= was.holds.size
    and every other: Text {
      @is_held_by(other) == (other != worker and was.is_held_by(other))
        and @done_by.has(other) == (other != worker and was.done_by.has(other))
    }
}

// Records that the worker has done the job. Returns false unless they hold a place.
pub fn Job.finish(edit self, worker: Str) -> Bool {
  claim result == (old self).is_held_by(worker)
  claim @done_by == if result { old @done_by + [worker] } else { old @done_by }

  if not @is_held_by(worker) { return false }
  @holds.retain(hold => hold.worker != worker)
  @done_by.push(worker)
  true
}

// A picture's id, and the number of one of its tiles or spots.
pub type JobKey = (Text, Int)

pub data JobIndexes { holder: store.Index<Text>, started_by: store.Index<(Text, Text)> }

const nobody = ""

// Who has done the job so far, and its picture.
fn started_key(key: JobKey, job: Job) -> (Text, Text) { (job.done_by.first() else nobody, key.0) }

pub JobIndexes is store.Indexes<JobKey, Job> {
  fn add_keys(edit self, key: JobKey, job: Job) {
    claim every worker: Text {
      @holder.has(worker) == ((old self).holder.has(worker) or job.is_held_by(worker))
    }

    for hold in job.holds { @holder.add_unique(hold.worker) }
    @started_by.add(started_key(key, job))
  }
}

// The jobs that aren't finished. A worker holds at most one of them.
pub type Queue = store.Table<JobKey, Job, store.InMemory, JobIndexes>

// Claims the job that the worker holds already, or else one that somebody else has done once, or
// else the oldest new one. So pictures get finished, and not just started. A paused picture's jobs
// keep their places, and are passed over, as are those of a picture that the worker is rejected in.
pub fn claim_next(edit queue: Queue, pictures: Pictures, worker: Str, now: Moment) -> JobKey? {
  claim if result is some(key) {
    queue.differs_only_at(old queue, key)
      and queue.row(key) is some(job)
      and is_claimed((old queue).row(key), job, worker)
  } else {
    identical(queue, old queue)
  }

  // Nobody is given a job of a paused picture.
  claim if has_no_paused_holds(old queue, pictures) and result is some(key) {
    not state.is_paused(pictures, key.0)
  }

  // Nor one of a picture that they're rejected in.
  claim if has_no_rejected_holds(old queue, pictures) and result is some(key) {
    not state.is_rejected(pictures, key.0, worker)
  }

  (key, job) = try next_claimed(queue, pictures, worker, now)
  queue.put(key, job)
  key
}

// Whether the job has the same work done as before, and the worker holds it.
spec fn is_claimed(before: Job?, job: Job, worker: Str) -> Bool {
  before is some(was)
    and job.places == was.places
    and job.done_by == was.done_by
    and job.is_held_by(worker)
    and every other: Text {
      if other != worker and job.is_held_by(other) { was.is_held_by(other) }
    }
}

pub spec fn is_held(queue: Queue, key: JobKey) -> Bool {
  queue.row(key) is some(job) and not job.holds.is_empty()
}

pub spec fn has_no_paused_holds(queue: Queue, pictures: Pictures) -> Bool {
  every id: Text, number: Int {
    if state.is_paused(pictures, id) { not is_held(queue, (id, number)) }
  }
}

pub spec fn has_no_rejected_holds(queue: Queue, pictures: Pictures) -> Bool {
  every id: Text, number: Int, worker: Text {
    if state.is_rejected(pictures, id, worker) and queue.row((id, number)) is some(job) {
      not job.is_held_by(worker)
    }
  }
}

// These walks leave out the jobs that the worker has done, however many there are. So the search
// only has to skip the pictures that are closed to them, and the jobs that other people hold.
fn next_claimed(queue: Queue, pictures: Pictures, worker: Str, now: Moment) -> (JobKey, Job)? {
  jobs = queue.all_by(it => it.started_by)
  renewed(queue, worker, now)
    else first_claimed(jobs.after(nobody).before(worker), pictures, worker, now)
    else first_claimed(jobs.after(worker), pictures, worker, now)
    else first_claimed(jobs.through(nobody), pictures, worker, now)
}

fn renewed(queue: Queue, worker: Str, now: Moment) -> (JobKey, Job)? {
  (key, held) = try queue.find(it => it.holder, worker)
  var job = held
  if job.claim(worker, now) { (key, job) } else { none }
}

type Walk = store.Iter<JobKey, Job, store.InMemory, store.ByIndex<(Text, Text)>>

// The first of these jobs that the worker can claim, as it is once they have.
fn first_claimed(jobs: Walk, pictures: Pictures, worker: Str, now: Moment) -> (JobKey, Job)? {
  claim if result is some((key, job)) {
    is_claimed(jobs.plan.rows.get(key), job, worker)
      and not state.is_paused(pictures, key.0)
      and not state.is_rejected(pictures, key.0, worker)
  }

  var rest = copy jobs
  while rest.next() is some(row) {
    invariant every key: JobKey {
      if rest.plan.rows.has(key) { identical(rest.plan.rows.get(key), jobs.plan.rows.get(key)) }
    }

    key = row.key()
    var job = row.value()
    if state.is_paused(pictures, key.0) or state.is_rejected(pictures, key.0, worker) {
      rest = jobs.after(started_key(key, job))  // One picture may have 100,000 disputes.
    } else if job.claim(worker, now) {
      return (key, job)
    }
  }

  none
}

// Gives back the job that the worker holds, if there is one.
pub fn release(edit queue: Queue, worker: Str) {
  (key, _) = queue.find(it => it.holder, worker) else return
  _ = queue.update(key, job => job.release(worker))
}

// Takes each of a picture's jobs from whoever holds it.
pub fn release_picture(edit queue: Queue, id: Str) {
  claim every key: JobKey {
    match ((old queue).row(key), queue.row(key)) {
      (some(was), some(job)) => job.places == was.places
        and job.done_by == was.done_by
        and if key.0 == id { job.holds.is_empty() } else { job.holds == was.holds }
      (was, job) => was is none and job is none
    }
  }

  for key in held_jobs(queue, id) { _ = queue.update(key, job => job.holds.clear()) }
}

pub fn held_jobs(queue: Queue, id: Str) -> List<JobKey> {
  claim every key: JobKey { result.has(key) == (key.0 == id and is_held(queue, key)) }

  var keys = List<JobKey>()
  for row in queue.all().under(id) {
    invariant every key: JobKey {
      keys.has(key) == (key.0 == id and is_held(queue, key) and not _rest.rows_left().has(key))
    }

    if not row.value().holds.is_empty() { keys.push(row.key()) }
  }

  keys
}

// Records that the worker has done a job that they hold. It leaves the queue once nobody else is
// needed.
pub fn finish(edit queue: Queue, key: JobKey, worker: Str) {
  var job = queue.get(key) else fail not_held()
  if not job.finish(worker) { fail not_held() }
  if job.done_by.size == job.places { queue.remove(key) } else { queue.put(key, job) }
}

pub fn not_held() -> error.Error {
  error.conflict("you don't hold that job, so claim another", code: "not_held")
}

// A correction or a rejection can give a job's number to other pixels, which a worker may then have
// claimed. So an answer can name the region that it's for.
pub fn check_region(named: Box, region: Rect) {
  if named != region.to_box() {
    fail error.conflict("the job that you hold has another region now", code: "wrong_region")
  }
}
