import runs
import sim
import tasks
import ./handlers { Handlers }
import ./hugepool { FakeHost }

with Host = FakeHost.new(1)

// Only this module could write such a handler.
fn replace_release(edit release: Release, page: Page) {
  Release { mark, .. } = replace(edit release, Release { page, mark: Mark {} })
  if take mark is some(unused) { unused.withdraw() }
}

fn run_replacing(page: Page, has_released: Bool) {
  runs.keeping(() => {
    own_page = Host.allocate() else panic("the host has one page")
    var handlers = Handlers.new()
    id = handlers.add((edit release) => replace_release(edit release, page), job_count: 1)
    var job = Job.new(own_page, id)
    if has_released { job.release.commit() }
    _ = job.run(handlers)
    if job.has_released() { job.finish(edit handlers) } else { job.withdraw(edit handlers) }
  })
}

test "a handler that swaps in another page or a new mark is stopped before it's committed" {
  sim.allow_panics(1)
  (page, has_released) = each((Page(2), false), (Page(1), true))
  expect tasks.isolated(() => run_replacing(page, has_released)) fails tasks.StopReport {
    reason: :panic,
    ..,
  }

  expect Host.release.calls.size == if has_released { 1 } else { 0 }
}
