// The terms that the pool's claims use. None of this runs. It's kept apart from the code that it
// checks, however alike they look, so that one slip can't change both.

part of hugepool

// Whether a guest has this page.
spec fn Pool.is_in_use(self, page: Page) -> Bool { @busy_pages.has(page) or @waiting.has(page) }

// Whether the pool has this page, and no guest does.
spec fn Pool.is_idle(self, page: Page) -> Bool { @free_pages.has(page) or @stalled.has(page) }

// No page has come, gone or changed hands.
spec fn Pool.keeps_pages_of(self, earlier: Pool) -> Bool {
  every page: Page {
    @is_in_use(page) == earlier.is_in_use(page) and @is_idle(page) == earlier.is_idle(page)
  }
}

// The pages that were released by handlers which are still due for a retry.
spec fn Pool.unfinished_pages(self) -> [Page] { @unfinished.map(job => job.page()) }

// The target is as it was, and the pool has only changed size by the pages that it released.
spec fn Pool.keeps_target_of(self, earlier: Pool) -> Bool { @raised_target_of(earlier, 0) }

// The target has gone up by that much, with no page allocated and no reduction taken back.
spec fn Pool.raised_target_of(self, earlier: Pool, by: Int) -> Bool {
  @free_pages.size + @busy_pages.size == earlier.free_pages.size + earlier.busy_pages.size + by
    and @total_reduction == earlier.total_reduction
    and @size + @total_released == earlier.size + earlier.total_released
}

spec fn Pool.keeps_all_but_retries_of(self, earlier: Pool) -> Bool {
  identical(@free_pages, earlier.free_pages)
    and identical(@busy_pages, earlier.busy_pages)
    and identical(@waiting, earlier.waiting)
}

// That many ordinary marks have taken free pages since then, and no other page has been affected.
spec fn Pool.moved_to_free_pages(self, count: Int, earlier: Pool) -> Bool {
  @waiting.ordinary.size == earlier.waiting.ordinary.size - count
    and @waiting.urgent.size == earlier.waiting.urgent.size
    and @free_pages.size == earlier.free_pages.size - count
    and @waiting.is_part_of(earlier.waiting)
    and identical(@waiting.line, earlier.waiting.line)
    and (every page in @free_pages { earlier.free_pages.has(page) })
    and (every page: Page { @is_in_use(page) == earlier.is_in_use(page) })
    and every page: Page {
      earlier.free_pages.has(page) or @has(page) == earlier.has(page)
    }
}

// The handlers that were due then still are, and these failures name the others that are due now.
spec fn Pool.adds_retries_to(self, earlier: Pool, failures: [Failed]) -> Bool {
  @retries_due() == earlier.retries_due() + failures.size
    and (every page, job in earlier.stalled { has_job(@stalled, page, job) })
    and (every failed in failures { failed.is_released or @stalled.has(failed.page) })
    and @unfinished_pages() == earlier.unfinished_pages() + released_pages(failures)
}

// That many stalled pages have been given up since then. Each has taken an urgent mark or become
// free, and these are the failures of the handlers that ran.
spec fn Pool.gave_up(self, count: Int, failures: [Failed], earlier: Pool) -> Bool {
  moved = min(count, earlier.urgent_waiting())

  @raised_target_of(earlier, count)
    and (every page: Page { @is_in_use(page) == earlier.is_in_use(page) })
    and @retries_due() == earlier.retries_due() - count + failures.size
    and @unfinished_pages() == earlier.unfinished_pages() + released_pages(failures)
    and @urgent_waiting() == earlier.urgent_waiting() - moved
    and @waiting.is_part_of(earlier.waiting)
    and @waiting.ordinary.size == earlier.waiting.ordinary.size
    and @free_pages.size == earlier.free_pages.size + count - moved
    and @total_released
      == earlier.total_released + moved - failures.count(failed => not failed.is_released)
}

// Whether this call has given that page to the host.
spec fn host_got(page: Page) -> Bool {
  any Host.release(deed) returned _ { deed.page == page }
}

// The failures of the handlers that this call has run, in order.
spec fn failed_runs() -> [Failed] { Job.run.calls.filter_map(call => call.result else none) }

spec fn released_pages(failures: [Failed]) -> [Page] {
  failures.filter(failed => failed.is_released).map(failed => failed.page)
}

spec fn deeded_pages(all: [Deed]) -> [Page] { all.map(deed => deed.page) }

// The number of jobs that have this handler.
spec fn Pool.jobs_with(self, id: HandlerId) -> Int {
  @waiting.jobs_with(id)
    + @stalled.count((_, job) => job.handler_id == id)
    + @unfinished.count(job => job.handler_id == id)
}

// Each page that has been marked since then has this handler and urgency, and no other mark has
// changed.
spec fn Pool.marks_only_with(self, handler: Handler, urgency: Urgency, earlier: Pool) -> Bool {
  (every page, job in @stalled { has_job(earlier.stalled, page, job) })
    and (every page, job in @waiting.ordinary {
      if earlier.busy_pages.has(page) {
        urgency is :ordinary and @handlers.holds(job.handler_id, handler)
      } else {
        has_job(earlier.waiting.ordinary, page, job)
      }
    })
    and every page, job in @waiting.urgent {
      if earlier.busy_pages.has(page) {
        urgency is :urgent and @handlers.holds(job.handler_id, handler)
      } else {
        has_job(earlier.waiting.urgent, page, job)
      }
    }
}

// That many marks have been withdrawn since then. If an urgent one was waiting, the ordinary ones
// went first, then the urgent ones from the back of their line, and then those of stalled pages.
// Otherwise those of stalled pages went first.
spec fn Pool.withdrew_in_order(self, count: Int, earlier: Pool) -> Bool {
  if earlier.waiting.urgent.is_empty() {
    @stalled.size == max(earlier.stalled.size - count, 0)
  } else {
    @waiting.ordinary.size == max(earlier.waiting.ordinary.size - count, 0)
      and @waiting.size() == max(earlier.waiting.size() - count, 0)
      and @waiting.line.is_front_of(earlier.waiting.line)
  }
}
