// Turns the forecast round: what budget does a given number of workers need?
part of forecast

const kib_per_mib = 1024

// Returns the MiB to allow at this end for `count` workers in all, those that run included.
pub fn Estimate.allowance(self, children: [Child], count: WorkerCount) -> Int {
  (@once.total() + @services + workers_cost(children, @each, count)).ceil_div(kib_per_mib)
}

// If some of the running workers have to go, the dearest may be the ones that stay.
fn workers_cost(children: [Child], each_worker: Int, count: WorkerCount) -> Int {
  charges = children
    .filter(child => child.is_running_worker())
    .map(child => charge(child, each_worker))
    .sorted()
  staying = charges.last_items(count)
  staying.sum() + (count - staying.size) * each_worker
}
