// Turns the forecast round: what budget does a given number of workers need?
part of forecast

const kib_per_mib = 1024

// Returns the MiB to allow at this end for `count` workers in all, those that run included.
pub fn Estimate.allowance(self, children: [Child], count: WorkerCount) -> Int {
  spec needed = @once.total() + @services + workers_cost(children, @each, count)
  claim 1024 * (result - 1) < needed <= 1024 * result

  (@once.total() + @services + workers_cost(children, @each, count)).ceil_div(kib_per_mib)
}

// If some of the running workers have to go, the dearest may be the ones that stay.
fn workers_cost(children: [Child], each_worker: Int, count: WorkerCount) -> Int {
  spec beyond = count - running_count(children)
  claim if beyond >= 0 {
    result == set_aside(children, each_worker) + beyond * each_worker
  }

  // These two say that it's the `count` largest charges, without sorting. At any level, those come
  // to at most that much each plus all that's above it, and to just that at the smallest of them.
  claim every level: Int {
    if level >= each_worker { result <= count * level + excess(children, level) }
  }

  claim any level: Int {
    level >= each_worker and result == count * level + excess(children, level)
  }

  charges = children
    .filter(child => child.is_running_worker())
    .map(child => charge(child, each_worker))
    .sorted()
  staying = charges.last_items(count)
  cost = staying.sum() + (count - staying.size) * each_worker

  proof charges_are_the_workers(charges, children, each_worker)
  prove every level: Int {
    if level >= each_worker { cost <= count * level + excess(children, level) }
  } by {
    largest_are_bounded(charges, staying.size, level)
  }

  spec least = if count <= charges.size { staying[0] } else { each_worker }
  proof largest_are_bounded(charges, staying.size, least)
  prove least >= each_worker and cost == count * least + excess(children, least)

  cost
}

// For more workers than are running, a budget of whole MiB has room for them at an end just if it's
// at least that end's figure. It makes no difference which budget the figure was found under.
pub proof fn allowance_is_least_budget(
  samples: [Sample],
  budget: Kib,
  other_budget: Kib,
  warm_up: Duration,
  named: [Who],
  count: WorkerCount,
) {
  require samples.size > 0, other_budget % 1024 == 0
  require count > evidence.running_count(samples, named)

  spec asked = of(samples, budget, warm_up, named)
  spec tried = of(samples, other_budget, warm_up, named)
  spec beyond = count - evidence.running_count(samples, named)
  claim if asked.answer is :steady(found) {
    tried.answer is :steady(again)
      and (again.cautious.more >= beyond)
        == (other_budget >= 1024 * found.cautious.allowance(asked.children, count))
      and (again.hopeful.more >= beyond)
        == (other_budget >= 1024 * found.hopeful.allowance(asked.children, count))
  }

  figures_are_from_samples(asked.children, samples, warm_up, named)
  if asked.answer is :steady(found) and tried.answer is :steady(again) {
    fit_just_if_paid_for(again.cautious, beyond)
    fit_just_if_paid_for(again.hopeful, beyond)
  }
}

// The cautious figure is never below the hopeful one, and neither falls as the count rises.
pub proof fn allowances_are_in_order(
  samples: [Sample],
  budget: Kib,
  warm_up: Duration,
  named: [Who],
  count: WorkerCount,
  larger: WorkerCount,
) {
  require samples.size > 0, count <= larger

  spec asked = of(samples, budget, warm_up, named)
  spec children = asked.children
  claim if asked.answer is :steady(found) {
    found.hopeful.allowance(children, count) <= found.cautious.allowance(children, count)
      and found.cautious.allowance(children, count) <= found.cautious.allowance(children, larger)
      and found.hopeful.allowance(children, count) <= found.hopeful.allowance(children, larger)
  }

  if asked.answer is :steady(found) {
    services.full_buffers_cost_more(samples, named)
    dearer_needs_more(found.hopeful, children, count, found.cautious, children, count)
    dearer_needs_more(found.cautious, children, count, found.cautious, children, larger)
    dearer_needs_more(found.hopeful, children, count, found.hopeful, children, larger)
  }
}

// How far the running workers' peaks are above a level, in all.
spec fn excess(children: [Child], level: Int) -> Int {
  children.sum(child => if child.is_running_worker() {
    max(child.track.peak - level, 0)
  } else {
    0
  })
}
