import random
import ./helpers { two_tiles }
import ./state { Picture }

const noon = Moment.epoch() + 12h

test "a place is lost only when its time is up and someone else wants it" {
  var job = Job(2)
  expect job.claim("ann", noon) and job.claim("bo", noon + 10m)
  expect not job.claim("cy", noon + lease - 1ms)
  expect job.claim("cy", noon + lease)
  expect ["ann", "bo", "cy"].map(worker => job.is_held_by(worker)) == [false, true, true]
}

test "claiming again renews a place" {
  var job = Job(1)
  expect job.claim("ann", noon) and job.claim("ann", noon + 20m)
  expect not job.claim("bo", noon + lease)
}

// The rules for claims in NOTES.md, as plain lists. Holds are in the order that they were made.
data Held { key: JobKey, worker: Text, since: Moment }

data Model {
  places: Places,
  paused: Set<Text> = Set(),
  holds: List<Held> = [],
  done: List<(JobKey, Text)> = [],
}

fn Model.held_by(self, worker: Str) -> JobKey? {
  @holds.first_where(hold => hold.worker == worker)?.key
}

fn Model.times_done(self, key: JobKey) -> Int { @done.count(entry => entry.0 == key) }

fn Model.is_full(self, key: JobKey) -> Bool {
  @times_done(key) + @holds.count(hold => hold.key == key) == @places
}

fn Model.late_hold(self, key: JobKey, now: Moment) -> Size? {
  @holds.find_where(hold => hold.key == key and now - hold.since >= 30m)
}

// The jobs that a claim may return. Which of the started ones it picks is left open.
fn Model.choices(self, keys: [JobKey], worker: Str, now: Moment) -> List<JobKey> {
  if @held_by(worker) is some(key) { return [key] }
  free = keys.filter(key => not @paused.has(key.0)).filter(key => {
    not @done.has((key, copy worker)) and (not @is_full(key) or @late_hold(key, now) is not none)
  })

  started = free.filter(key => @times_done(key) > 0)
  if started.is_empty() { copy free.first_items(1) } else { started }
}

fn Model.release(edit self, worker: Str) { @holds.retain(hold => hold.worker != worker) }

fn Model.hold(edit self, key: JobKey, worker: Str, now: Moment) {
  @release(worker)
  if @is_full(key) {
    _ = @holds.remove(@late_hold(key, now) else panic("it was a choice"))
  }

  @holds.push(Held { key, worker, since: now })
}

test "a queue hands out and takes back jobs as a plain list does" (seed: u64, places: Places) {
  keys: List<JobKey> = List.filled_by(6, at => ("picture {at / 3}", at % 3))
  var rng = random.new(seed), now = noon, queue: Queue = store.Table(), model = Model { places }
  for key in keys { queue.insert(key, Job(places)) }
  var pictures: Pictures = store.Table()

  for _ in 0..80 {
    worker = ["ann", "bo", "cy", "di", "ed"][rng.below(5)]
    match rng.below(11) {
      0 => now += [10m, 30m - 1ms, 30m][rng.below(3)]
      1 => {
        release(edit queue, worker)
        model.release(worker)
      }
      2 | 3 | 4 => {
        key = model.held_by(worker) else keys[rng.below(6)]
        if model.held_by(worker) is none {
          expect finish(edit queue, key, worker) fails error.Error { status: 409, .. }
        } else {
          finish(edit queue, key, worker)
          model.release(worker)
          model.done.push((key, worker))
        }
      }
      5 => {
        (id, is_paused) = (keys[rng.below(6)].0, rng.below(3) == 0)
        pictures.put(id, Picture { url: id, grid: two_tiles, is_paused })
        if is_paused {
          release_picture(edit queue, id)
          model.paused.add(id)
          model.holds.retain(hold => hold.key.0 != id)
        } else {
          model.paused.retain(other => other != id)
        }
      }
      else => {
        choices = model.choices(keys, worker, now)
        if claim_next(edit queue, pictures, worker, now) is some(key) {
          expect choices.has(key)
          model.hold(key, worker, now)
        } else {
          expect choices.is_empty()
        }
      }
    }

    expect queue.all().keys() == keys.filter(key => model.times_done(key) < places)
  }
}
