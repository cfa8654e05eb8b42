// Closing a pool.

part of hugepool

// Ends the pool. It withdraws the outstanding marks, drops the handlers that are due for a
// retry, and releases nothing.
pub fn Pool.close(take self) -> Closed {
  claim result.free.size + result.busy.size == old @size
  claim every page: Page {
    deeded_pages(result.busy).has(page) == (old self).is_in_use(page)
  }

  claim every page: Page {
    deeded_pages(result.free).has(page) == (old self).is_idle(page)
  }

  claim result.unfinished == (old self).unfinished_pages()
  claim Job.run never called
  claim never uses Host

  var pool = take self
  for _ in 0..pool.surplus() {
    invariant pool.keeps_pages_of(old self)

    pool.withdraw_mark()
  }

  Pool { free_pages, busy_pages, waiting: marked, stalled, unfinished, handlers, .. } = take pool
  marked.drop_empty()
  stalled.drop_empty()

  unfinished_pages = unfinished.map(job => job.page())
  var remaining = take handlers
  for job in take unfinished { job.finish(edit remaining) }
  Closed {
    free: free_pages.into_list().map(Deed.new),
    busy: busy_pages.into_list().map(Deed.new),
    unfinished: unfinished_pages,
  }
}
