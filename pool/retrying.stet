// Retrying the handlers that failed.

part of hugepool

// Runs each handler that's due for a retry once, and returns those that failed again.
pub fn Pool.retry(edit self) -> List<Failed> uses Host, tasks {
  claim every page: Page { @is_in_use(page) == (old self).is_in_use(page) }
  claim @keeps_target_of(old self)
  claim never uses Host except [Job.run, self]

  // Only pages that were stalled can leave the pool.
  claim @keeps_all_but_retries_of(old self)
  claim every page, job in @stalled { has_job(old @stalled, page, job) }

  // Pool claims this of every method, but the prover only finds it here if it's repeated.
  claim @handlers.replaces_none_of(old @handlers)

  // It runs as many handlers as were due, and returns just the failures of those runs.
  claim Job.run.calls.size == (old self).retries_due()
  claim result == failed_runs()

  // Those name the handlers that are still due, which were all due before.
  claim result.size == @retries_due()
  claim released_pages(result) == @unfinished_pages()
  claim every page, _ in @stalled {
    result.any(failed => failed.page == page and not failed.is_released)
  }

  claim every failed in result {
    (old @stalled).has(failed.page) or (old self).unfinished_pages().has(failed.page)
  }

  var failures = List<Failed>()
  for done, job in take @unfinished.take() {
    invariant @keeps_all_but_retries_of(old self) and identical(@stalled, old @stalled)
    invariant Job.run.calls.size == done and failures == failed_runs()
    invariant failures.size == @unfinished.size
    invariant every failing in @unfinished { failing.is_spent() }
    invariant @keeps_target_of(old self)
    invariant released_pages(failures) == @unfinished_pages()
    invariant every failed in failures { (old self).unfinished_pages().has(failed.page) }
    invariant @handlers.replaces_none_of(old @handlers)
    invariant every id: HandlerId {
      @handlers.job_count(id)
        == @jobs_with(id) + (old @unfinished)[done..].count(due => due.handler_id == id)
    }

    if run_unfinished(job, edit @unfinished, edit @handlers) is some(failed) {
      failures.push(failed)
    }
  }

  pages = @stalled.keys()
  for done, page in pages {
    invariant @keeps_all_but_retries_of(old self) and @handlers.replaces_none_of(old @handlers)
    invariant @keeps_target_of(old self)
    invariant every id: HandlerId { @handlers.job_count(id) == @jobs_with(id) }
    invariant every failing in @unfinished { failing.is_spent() }
    invariant every other, job in @stalled { has_job(old @stalled, other, job) }
    invariant Job.run.calls.size == old @unfinished.size + done and failures == failed_runs()
    invariant failures.size + pages.size - done == @stalled.size + @unfinished.size
    invariant released_pages(failures) == @unfinished_pages()
    invariant every other, _ in @stalled {
      pages[done..].has(other)
        or failures.any(failed => failed.page == other and not failed.is_released)
    }

    invariant every failed in failures {
      (old @stalled).has(failed.page) or (old self).unfinished_pages().has(failed.page)
    }

    if @run_stalled(page) is some(failed) { failures.push(failed) }
  }

  failures
}

// Runs a handler whose page has already left the pool. This takes just the fields that it needs,
// since the pool's claims don't hold while `retry` has the due jobs.
fn run_unfinished(take due: Job, edit unfinished: List<Job>, edit handlers: Handlers) -> Failed? {
  proved require due.is_spent()

  var job = take due
  failed = job.run(handlers)
  if failed is none { job.finish(edit handlers) } else { unfinished.push(job) }
  failed
}
