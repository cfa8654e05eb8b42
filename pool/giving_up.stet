// Giving up on handlers that keep failing.

part of hugepool

// Drops every handler that's due for a retry for one of these pages, without running it. If one
// hadn't released its page, its mark is withdrawn, which raises the target by one and makes the
// page free. But no page lies free while an urgent mark is waiting, so that mark then moves to the
// page and has its handler run, as in `free`.
pub fn Pool.give_up(edit self, pages: [Page]) -> GivenUp uses Host, tasks {
  spec moved = min(result.withdrawn, (old self).urgent_waiting())

  claim every page: Page { @is_in_use(page) == (old self).is_in_use(page) }
  claim @raised_target_of(old self, result.withdrawn)
  claim never uses Host except [Job.run, self]

  // It counts each handler that was due for a named page once, and withdraws the unused marks.
  claim result.withdrawn == Set.of(pages).keys().count(page => (old @stalled).has(page))
  claim result.dropped == result.withdrawn + (old @unfinished).count(job => pages.has(job.page()))
  claim Job.withdraw.calls.size == result.withdrawn

  // Those handlers are gone, the others stay due, and only ones that fail in this call join them.
  claim @retries_due() == (old self).retries_due() - result.dropped + result.failures.size
  claim @unfinished_pages()
    == (old @unfinished).filter(job => not pages.has(job.page())).map(job => job.page())
      + released_pages(result.failures)
  claim every page, job in old @stalled { pages.has(page) or has_job(@stalled, page, job) }
  claim every page, _ in @stalled {
    ((old @stalled).has(page) and not pages.has(page))
      or result.failures.any(failed => failed.page == page and not failed.is_released)
  }

  // Each page whose mark is withdrawn takes a waiting urgent mark, or else becomes free.
  claim @urgent_waiting() == (old self).urgent_waiting() - moved
  claim @waiting.is_part_of(old @waiting) and @waiting.ordinary.size == old @waiting.ordinary.size
  claim @free_pages.size == old @free_pages.size + result.withdrawn - moved
  claim every page: Page {
    (pages.has(page) and (old @stalled).has(page))
      or @free_pages.has(page) == (old @free_pages).has(page)
  }

  // It only runs the handlers of the marks that move, and only on the pages that were given up.
  claim never uses Job.run except [Pool.add_unmarked]
  claim before Pool.add_unmarked(_, page) { pages.has(page) and (old @stalled).has(page) }
  claim Job.run.calls.size == moved and result.failures == failed_runs()
  claim result.released == @total_released - old @total_released
  claim result.released == moved - result.failures.count(failed => not failed.is_released)

  named = Set.of(pages)
  released_earlier = @total_released

  // What to drop is settled before any handler runs, so one that fails in this call stays due.
  stalled = named.keys().filter(page => @stalled.has(page))
  dropped = stalled.size + @drop_unfinished(named)

  spec start = self
  prove stalled.all_distinct(page => page)
  prove every page: Page {
    stalled.has(page) == (pages.has(page) and (old @stalled).has(page))
  }

  var failures = List<Failed>()
  for done, page in stalled {
    // These restate the claims above, which the prover needs said of each pass.
    invariant @gave_up(done, failures, start) and @handlers.replaces_none_of(old @handlers)
    invariant Job.withdraw.calls.size == done and failures == failed_runs()
    invariant Job.run.calls.size == min(done, start.urgent_waiting())
    invariant every other: Page {
      stalled.has(other) or @free_pages.has(other) == (old @free_pages).has(other)
    }

    invariant every other, job in old @stalled {
      stalled[..done].has(other) or has_job(@stalled, other, job)
    }

    invariant every other, _ in @stalled {
      ((old @stalled).has(other) and not stalled[..done].has(other))
        or failures.any(failed => failed.page == other and not failed.is_released)
    }

    prove not stalled[..done].has(page)
    prove (old @stalled).has(page)
    prove has_job(@stalled, page, (old @stalled)[page])
    @drop_stalled(page)
    if @add_unmarked(page) is :failed(failed) { failures.push(failed) }
    prove if @stalled.has(page) {
      failures.any(failed => failed.page == page and not failed.is_released)
    }
  }

  prove Job.run.calls.size == min(stalled.size, (old self).urgent_waiting())

  GivenUp {
    dropped,
    withdrawn: stalled.size,
    released: @total_released - released_earlier,
    failures,
  }
}

// Drops the handlers that failed after releasing one of these pages, and returns how many.
fn Pool.drop_unfinished(edit self, pages: Set<Page>) -> Size {
  claim identical(@unfinished, (old @unfinished).filter(job => not pages.has(job.page())))
  claim result == (old @unfinished).count(job => pages.has(job.page()))
  claim result == old @unfinished.size - @unfinished.size
  claim @handlers.replaces_none_of(old @handlers)

  due = @unfinished.size
  for done, job in take @unfinished.take() {
    invariant identical(
      @unfinished,
      (old @unfinished)[..done].filter(kept => not pages.has(kept.page())),
    )
    invariant done - @unfinished.size
      == (old @unfinished)[..done].count(gone => pages.has(gone.page()))
    invariant every kept in @unfinished { kept.is_spent() }
    invariant @handlers.replaces_none_of(old @handlers)
    invariant every id: HandlerId {
      @handlers.job_count(id)
        == @jobs_with(id) + (old @unfinished)[done..].count(rest => rest.handler_id == id)
    }

    if pages.has(job.page()) { job.finish(edit @handlers) } else { @unfinished.push(job) }
  }

  due - @unfinished.size
}

// Withdraws a stalled page's mark, and takes the page out of the pool.
fn Pool.drop_stalled(edit self, page: Page) {
  proved require @stalled.has(page)

  // The prover needs these for `give_up`'s loop.
  claim not @has(page) and @stalled.size == old @stalled.size - 1
  claim every other, job in old @stalled { other == page or has_job(@stalled, other, job) }
  claim every other, _ in @stalled { (old @stalled).has(other) }
  claim @handlers.replaces_none_of(old @handlers) and Job.withdraw.calls.size == 1
  claim @keeps_all_but_retries_of(old self) and identical(@unfinished, old @unfinished)
  claim @size == old @size - 1

  remove_job(edit @stalled, page).withdraw(edit @handlers)
  @size -= 1
}
