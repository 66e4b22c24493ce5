import ./tests/made_up { called, family, missed, worker }

// Returns each child's standing, and whether it's a service.
fn judge(children_at: fn(Int) -> List<Member>) -> List<(Standing, Bool)> {
  found = children(family(children_at), warm_up: 1m, named: ["job"])
  found.map(judged => (judged.standing, judged.is_service))
}

// The same, where they all have to be workers.
fn standings(workers_at: fn(Int) -> List<Member>) -> List<Standing> {
  judged = judge(workers_at)
  expect judged.all(((_, is_service)) => not is_service)
  judged.map(((standing, _)) => standing)
}

test "a worker settles after five steady readings past its warm-up" {
  expect standings(at => [worker(1, 500, age: 50s + 2s * at)]) == [:settled]
  expect standings(at => [worker(1, 500, age: 49s + 2s * at)]) == [:warming]
}

test "one climbing worker is found among steady ones, even if it has had a gap" {
  has_gap = each(false, true)
  found = standings(at => [
    worker(1, 50_000),
    if has_gap and at == 1 { missed(2, :denied) } else { worker(2, 1000 + 100 * at) },
  ])
  expect found == [:settled, :climbing]
}

fn with_denied_helper(member: Member) -> Member {
  Member { ..member, gaps: [recording.Gap { pid: 99, reason: :denied }] }
}

test "a worker's own leak is seen, though one of its helpers can't be inspected" {
  found = standings(at => [worker(1, 50_000), with_denied_helper(worker(2, 1000 + 1000 * at))])
  expect found == [:settled, :climbing]
}

test "a newborn may grow, but not past every settled worker" {
  expect standings(at => [worker(1, 9000), worker(2, 1000 * at, age: 1s)]) == [:settled, :warming]
  expect standings(at => [worker(1, 8000), worker(2, 1000 * at, age: 1s)]) == [:settled, :climbing]
  expect standings(_ => [worker(1, 8000), worker(2, 9000, age: 1s)]) == [:settled, :warming]
}

test "a newborn that has only just appeared can outgrow the others too" {
  found = standings(at => if at < 8 {
    [worker(1, 8000)]
  } else {
    [worker(1, 8000), worker(2, 1000 * at, age: 1s)]
  })

  expect found == [:settled, :climbing]
}

test "a worker with one gap isn't settled, and its missed reading isn't a zero" {
  samples = family(at => [if at == 9 { missed(1, :exited) } else { worker(1, 500) }])
  [judged] = children(samples, warm_up: 1m) else panic("there's one worker")
  expect judged.standing == :gap and not judged.is_service and not judged.track.is_running
  expect judged.track.warm_readings == List.filled(9, 500)
}

test "a new process with an old pid is another worker" {
  samples = family(at => [
    if at < 5 { worker(1, 500) } else { Member { ..worker(1, 90, age: 1s), started: 2 } },
  ])
  found = children(samples, warm_up: 1m)
  expect found.all(judged => not judged.is_service)
  expect found.map(judged => (judged.standing, judged.track.is_running))
    == [(:settled, false), (:warming, true)]
}

test "a parent's leak is seen, even if forks keep turning it into inherited memory" {
  var samples = family(_ => [])
  expect not parent(samples, warm_up: 1m).is_climbing()
  for at in 0..samples.size { samples[at].parent_inherited_kib += 1000 * at }
  expect parent(samples, warm_up: 1m).is_climbing()
}

test "shares that jump as workers come and go aren't the parent's leak" {
  var samples = family(_ => [])
  samples[9].shared.inherited_kib += 10_000
  expect not parent(samples, warm_up: 1m).is_climbing()
}

test "a service is judged as a worker is" {
  found = judge(
    at => [
      worker(1, 500),
      worker(2, 1000 + 100 * at),
      worker(3, 500, age: 1s),
      missed(4, :denied),
    ].map(member => called("job", member))
  )
  expect found == [(:settled, true), (:climbing, true), (:warming, true), (:gap, true)]
}

test "a child's last seen name says whether it's a service" {
  found = judge(at => [
    called(if at < 9 { "job" } else { "web" }, worker(1, 500)),
    called(if at < 9 { "web" } else { "job" }, worker(2, 500)),
  ])
  expect found == [(:settled, false), (:settled, true)]
}

test "a newborn service may pass the workers, and a large one excuses no newborn worker" {
  found = judge(at => [
    worker(1, 8000),
    called("job", worker(2, 90_000)),
    worker(3, 1000 * at, age: 1s),
    called("job", worker(4, 20_000 * at, age: 1s)),
  ])
  expect found == [(:settled, false), (:settled, true), (:climbing, false), (:warming, true)]
}
