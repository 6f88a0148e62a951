const noon = Moment.epoch() + 12h

test "a place is lost only when its time is up and someone else wants it" {
  var job = Job(2)
  expect job.claim("ann", noon) and job.claim("bo", noon + 10m)
  expect not job.claim("cy", noon + lease - 1ms)
  expect job.claim("cy", noon + lease)
  expect ["ann", "bo", "cy"].map(worker => job.is_held_by(worker)) == [false, true, true]
}

test "claiming again renews a place" {
  var job = Job(1)
  expect job.claim("ann", noon) and job.claim("ann", noon + 20m)
  expect not job.claim("bo", noon + lease)
}
