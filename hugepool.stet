// A pool of huge pages that an operator can shrink while guests are using it.
//
// Free pages go back to the host at once. Busy ones are marked as surplus, and each gets a handler
// that releases it when its guest frees it. Use a pool inside `runs.keeping` or `runs.scope`, which
// lets it keep those handlers, and end it with `close`.

pub module

part pool/specs
part pool/target
part pool/shrinking
part pool/raising
part pool/hurrying
part pool/giving_up

import ./deeds
import ./handlers { HandlerId, Handlers }
import ./job_maps { add_job, has_job }
import ./leases { Leases }
import ./marks { Job }
import ./scopes { require_scopes_host }
import ./waiting { Waiting }

// A page only goes back to the host as a free page in a shrink, or by using up its mark.
claim never uses Host.release except [Pool.release_free_page, Release.commit]

// The only other deeds are those that `close` hands over.
claim never uses Deed.new except [Pool.release_free_page, Release.commit, Pool.close]

// `free`, `hurry` and `retry` neither make marks nor withdraw them. So when they count a page as
// released, and it stops being surplus, its mark has been used to give it to the host.
claim never uses Job.new except [Pool.set_target]
claim never uses Job.withdraw except [Pool.set_target, Pool.give_up, Pool.close]

// Only `free`, `hurry` and `give_up` move marks, and only those that are waiting.
claim never uses Job.moved_to except [Pool.move_mark]
claim never uses Pool.move_mark except [Pool.free, Pool.hurry, Pool.give_up]

// Whatever number the host knows a page by, such as its address or its frame number.
pub type Page = distinct Int

// Where pages come from and go back to. Neither operation may wait, since a timeout would leave it
// unknown whose the page is.
pub port Host {
  // Returns a page that the pool doesn't have, or none if the host has no more. It may be one that
  // the pool released earlier.
  allocate() -> Page?

  // Takes back `deed.page`. A user's host provides this, but only the pool can call it.
  internal release(take deed: Deed)
}

// Runs when a guest frees a surplus page, and releases it by calling `commit`. If it returns
// without doing so, the page is released for it. If it fails, `Pool.retry` runs it again from the
// start, with the same Release. Once that's committed, the page's memory may be someone else's.
pub type Handler = later fn(edit Release) fails HandlerError

pub data HandlerError { reason: Text }

HandlerError is Shown {
  fn text(self) -> Text { @reason }
}

// An ordinary mark waits for its own page to be freed. An urgent one also takes any unmarked page
// that's freed sooner, so new guests get no pages while it waits.
pub type Urgency = ordinary | urgent

pub type Deed = deeds.Deed
pub type Lease = leases.Lease
pub type Release = marks.Release

pub unique type Pool {
  pub readonly total_reduction: Size,  // The sum of all the amounts that the target was lowered by.
  pub readonly total_released: Size,
  size: Size,
  free_pages: Set<Page>,
  busy_pages: Set<Page>,
  waiting: Waiting,  // Surplus pages that their guests still have.

  // A handler that has failed is due for a retry. If it failed before its release, its page is
  // *stalled*: no guest has it, but it's still surplus.
  stalled: Map<Page, Job>,

  // If it failed after its release, the handler is *unfinished*. These aren't kept by page, since
  // the host may have given the pool that page again.
  unfinished: List<Job>,

  handlers: Handlers,  // One for each shrink that still has a job.
  leases: Leases,
}
  claim @size == @free_pages.size + @busy_pages.size + @waiting.size() + @stalled.size

  // This holds even once every outstanding mark has become a release.
  claim @total_released + @waiting.size() + @stalled.size <= @total_reduction

  // A page is in one state at a time. So a free or busy one has no mark.
  claim every page in @free_pages {
    not @busy_pages.has(page) and not @waiting.has(page) and not @stalled.has(page)
  }
  claim every page in @busy_pages { not @waiting.has(page) and not @stalled.has(page) }
  claim every page, _ in @stalled { not @waiting.has(page) }

  // No page lies free while an urgent mark could have it.
  claim @waiting.urgent.is_empty() or @free_pages.is_empty()

  // Each surplus page has an unused mark for that very page, and no other handler has a mark.
  // Waiting claims that of its own pages.
  claim every page, job in @stalled { job.can_release(page) }
  claim every job in @unfinished { job.is_spent() }

  // No guest loses its page while its lease is good, and only `acquire` and `free` affect leases.
  claim every lease: Lease {
    if @leases.is_good(lease) { @is_in_use(lease.page) }
  }
  claim every pub method except [acquire, free] { identical(@leases, old @leases) }

  // Its leases all have the id that it was made with, so none is equal to another pool's.
  claim every pub method { @leases.pool_id == old @leases.pool_id }

  // A handler is kept for just as long as some job needs it.
  claim every id: HandlerId { @handlers.job_count(id) == @jobs_with(id) }

  // No stored handler is replaced, so a job that's kept as it is keeps its handler.
  claim every pub method { @handlers.replaces_none_of(old @handlers) }

pub data Counts { size: Size = 0, free: Size = 0, busy: Size = 0, surplus: Size = 0 }

// What one change of the target did, in pages.
pub data Resize {
  released: Size = 0,   // Free pages that went back to the host at once.
  marked: Size = 0,     // Busy pages that became surplus.
  withdrawn: Size = 0,  // Surplus pages that the pool keeps after all.
  allocated: Size = 0,  // New pages from the host.
  missing: Size = 0,    // Pages that the host didn't have.
}

// What became of a page that its guest freed.
pub type Freed = kept | released | failed(Failed)

// What hurrying did.
pub data Hurried {
  made_urgent: Size = 0,  // Marks that were ordinary, including those that then moved.
  released: Size = 0,     // Pages that went back to the host, even if their handlers then failed.
  failures: List<Failed> = [],
}

// What giving up did.
pub data GivenUp {
  dropped: Size = 0,    // Handlers that were due for a retry.
  withdrawn: Size = 0,  // The marks of those that hadn't released their pages.

  // These come from the urgent marks that moved to those pages, if any were waiting.
  released: Size = 0,
  failures: List<Failed> = [],
}

// A handler that failed, and is due for `Pool.retry`. If it had released its page, the handler is
// unfinished. Otherwise the page is stalled, and is still surplus.
pub data Failed { page: Page, is_released: Bool, error: HandlerError }

// What a closed pool still had. Its free and busy pages now belong to the caller, who can give each
// back by passing its deed to the `release` method of its own host.
pub data Closed {
  free: List<Deed>,
  busy: List<Deed>,
  unfinished: List<Page>,  // Pages that were released, but whose handlers never succeeded.
}

// A lease for this page was refused, since it has been freed or is another pool's. The page may
// have another guest.
pub data NotInUse { page: Page }

NotInUse is Shown {
  fn text(self) -> Text { "that lease of page {@page} isn't in use" }
}

// Returns an empty pool, whose target is 0.
pub fn Pool.new() -> Pool uses tasks {
  claim result.counts() == Counts {} and result.total_reduction == 0 and result.total_released == 0
  claim result.leases.given.is_empty()

  Pool {
    total_reduction: 0,
    total_released: 0,
    size: 0,
    free_pages: Set(),
    busy_pages: Set(),
    waiting: Waiting.new(),
    stalled: Map(),
    unfinished: [],
    handlers: Handlers.new(),
    leases: Leases.new(),
  }
}

// The number of pages that the pool means to keep, which is all but the surplus ones.
pub fn Pool.target(self) -> Int {
  claim result == @size - @waiting.size() - @stalled.size

  @free_pages.size + @busy_pages.size
}

pub fn Pool.counts(self) -> Counts {
  claim result.free + result.busy + result.surplus == result.size and result.size == @size
  claim result.free == @free_pages.size and result.busy == @busy_pages.size

  Counts { size: @size, free: @free_pages.size, busy: @busy_pages.size, surplus: @surplus() }
}

// Lists the surplus pages, for a caller that wants to ask its guests to give them up. That includes
// any that were freed, but whose handlers failed before releasing them.
pub fn Pool.surplus_pages(self) -> List<Page> {
  claim every page: Page {
    result.has(page) == (@waiting.has(page) or @stalled.has(page))
  }

  claim result.size == @counts().surplus

  @waiting.pages() + @stalled.keys()
}

// The number of handlers that `retry` would run.
pub fn Pool.retries_due(self) -> Int { @stalled.size + @unfinished.size }

// The number of urgent marks whose pages guests still have.
pub fn Pool.urgent_waiting(self) -> Int { @waiting.urgent.size }

// Leases a free page to a guest, or returns none if there isn't one.
pub fn Pool.acquire(edit self) -> Lease? {
  spec leased = result?.page

  claim (result is none) == (old @free_pages.size == 0)
  claim if leased is some(page) { (old self).has(page) and not (old self).is_in_use(page) }
  claim every page: Page {
    @free_pages.has(page) == ((old @free_pages).has(page) and leased != page)
  }

  claim identical(@waiting, old @waiting) and identical(@stalled, old @stalled)
  claim identical(@unfinished, old @unfinished)
  claim every page: Page {
    @is_in_use(page) == ((old self).is_in_use(page) or leased == page)
  }

  claim @keeps_target_of(old self)

  // The lease is good, and no other guest has ever had one like it.
  claim if result is some(lease) {
    @leases.is_good(lease) and not (old @leases.given).has(lease)
  }

  claim @leases.given == old @leases.given + if result is some(lease) { [lease] } else { [] }
  claim @leases.freed == old @leases.freed

  if @free_pages.is_empty() { return none }
  page = remove_last(edit @free_pages)
  @busy_pages.add(page)
  @leases.give(page)
}

// Takes a page back from the guest that holds this lease, and runs its handler if it's surplus. If
// it isn't, the urgent mark that has waited longest moves to it, if there is one. The lease ends
// even if the handler fails, so follow that with `retry` and not with another `free`.
pub fn Pool.free(edit self, lease: Lease) -> Freed fails NotInUse uses Host, tasks {
  spec page = lease.page

  // Only the first free of a lease that this pool gave is accepted, and that ends no other lease.
  claim fails == not (old @leases).is_good(lease)
  claim @leases.freed == old @leases.freed + if succeeds { [lease] } else { [] }
  claim @leases.given == old @leases.given

  claim if succeeds { (old self).is_in_use(page) }
  claim if fails { fails NotInUse { page } and identical(self, old self) }
  claim every other: Page {
    @is_in_use(other) == ((old self).is_in_use(other) and (fails or other != page))
  }

  claim @keeps_target_of(old self)
  claim never uses Host except [Job.run, self]

  // The page leaves the pool and is counted just when the answer says that it was released.
  spec is_released = succeeds and (result is :released or (result is :failed(f) and f.is_released))
  claim @total_released == old @total_released + if is_released { 1 } else { 0 }
  claim every other: Page {
    @has(other) == ((old self).has(other) and not (other == page and is_released))
  }

  // It uses the page's own mark, or else the first urgent one. No other mark stops waiting, and a
  // page that a mark has left is busy again.
  spec used = if (old @waiting).has(page) { some(page) } else { (old @waiting.line).first() }
  claim every other: Page {
    @waiting.has(other) == ((old @waiting).has(other) and (fails or used != other))
  }

  claim before Job.run(job, _) {
    job.can_release(page)
      and used is some(from)
      and (old @waiting).handler_id(from) == job.handler_id
  }

  // A page that gets no mark, as when it's been withdrawn, runs no handler and stays in the pool.
  spec has_mark = (old @waiting).has(page) or (old self).urgent_waiting() > 0
  claim Job.run.calls.size == if succeeds and has_mark { 1 } else { 0 }
  claim if succeeds and not has_mark { result is :kept and @free_pages.has(page) }

  // Otherwise the answer is the handler's, which is due for a retry just if it failed.
  claim if succeeds and result is :kept { not has_mark }
  claim if succeeds and result is :released { Job.run returned none }
  claim if succeeds and result is :failed(failed) {
    failed.page == page and Job.run returned some(failed)
  }

  // Every mark that's left keeps its handler, and one whose handler had run keeps its page.
  claim @waiting.is_part_of(old @waiting)
  claim every other, job in @stalled {
    has_job(old @stalled, other, job)
      or (other == page
        and used is some(from)
        and (old @waiting).handler_id(from) == job.handler_id)
  }

  claim every other, _ in old @stalled { @stalled.has(other) }

  spec has_failed = succeeds and result is :failed(_)
  claim @stalled.has(page) == ((old @stalled).has(page) or (has_failed and not is_released))
  claim @unfinished_pages()
    == (old self).unfinished_pages() + if has_failed and is_released { [page] } else { [] }

  if not @leases.accepts(lease) { fail NotInUse { page: lease.page } }
  @leases.end(lease)
  if @urgent_waiting() == 0 and @busy_pages.swap_remove(lease.page) {
    @free_pages.add(lease.page)
    return :kept
  }

  if @waiting.has(lease.page) {
    add_job(edit @stalled, lease.page, @waiting.remove(lease.page))
  } else {
    @move_mark(@waiting.line.first() else panic("an urgent mark is waiting"), lease.page)
  }

  if @run_stalled(lease.page) is some(failed) { :failed(failed) } else { :released }
}

// Runs each handler that's due for a retry once, and returns those that failed again.
pub fn Pool.retry(edit self) -> List<Failed> uses Host, tasks {
  claim every page: Page { @is_in_use(page) == (old self).is_in_use(page) }
  claim @keeps_target_of(old self)
  claim never uses Host except [Job.run, self]

  // Only pages that were stalled can leave the pool.
  claim @keeps_all_but_retries_of(old self)
  claim every page, job in @stalled { has_job(old @stalled, page, job) }

  // Pool claims this of every method, but the prover only finds it here if it's repeated.
  claim @handlers.replaces_none_of(old @handlers)

  // It runs as many handlers as were due, and returns just the failures of those runs.
  claim Job.run.calls.size == (old self).retries_due()
  claim result == failed_runs()

  // Those name the handlers that are still due, which were all due before.
  claim result.size == @retries_due()
  claim released_pages(result) == @unfinished_pages()
  claim every page, _ in @stalled {
    result.any(failed => failed.page == page and not failed.is_released)
  }

  claim every failed in result {
    (old @stalled).has(failed.page) or (old self).unfinished_pages().has(failed.page)
  }

  var failures = List<Failed>()
  for done, job in take @unfinished.take() {
    invariant @keeps_all_but_retries_of(old self) and identical(@stalled, old @stalled)
    invariant Job.run.calls.size == done and failures == failed_runs()
    invariant failures.size == @unfinished.size
    invariant every failing in @unfinished { failing.is_spent() }
    invariant @keeps_target_of(old self)
    invariant released_pages(failures) == @unfinished_pages()
    invariant every failed in failures { (old self).unfinished_pages().has(failed.page) }
    invariant @handlers.replaces_none_of(old @handlers)
    invariant every id: HandlerId {
      @handlers.job_count(id)
        == @jobs_with(id) + (old @unfinished)[done..].count(due => due.handler_id == id)
    }

    if run_unfinished(job, edit @unfinished, edit @handlers) is some(failed) {
      failures.push(failed)
    }
  }

  pages = @stalled.keys()
  for done, page in pages {
    invariant @keeps_all_but_retries_of(old self) and @handlers.replaces_none_of(old @handlers)
    invariant @keeps_target_of(old self)
    invariant every id: HandlerId { @handlers.job_count(id) == @jobs_with(id) }
    invariant every failing in @unfinished { failing.is_spent() }
    invariant every other, job in @stalled { has_job(old @stalled, other, job) }
    invariant Job.run.calls.size == old @unfinished.size + done and failures == failed_runs()
    invariant failures.size + pages.size - done == @stalled.size + @unfinished.size
    invariant released_pages(failures) == @unfinished_pages()
    invariant every other, _ in @stalled {
      pages[done..].has(other)
        or failures.any(failed => failed.page == other and not failed.is_released)
    }

    invariant every failed in failures {
      (old @stalled).has(failed.page) or (old self).unfinished_pages().has(failed.page)
    }

    if @run_stalled(page) is some(failed) { failures.push(failed) }
  }

  failures
}

// Ends the pool. It withdraws the outstanding marks, drops the handlers that are due for a
// retry, and releases nothing.
pub fn Pool.close(take self) -> Closed {
  claim result.free.size + result.busy.size == old @size
  claim every page: Page {
    deeded_pages(result.busy).has(page) == (old self).is_in_use(page)
  }

  claim every page: Page {
    deeded_pages(result.free).has(page) == (old self).is_idle(page)
  }

  claim result.unfinished == (old self).unfinished_pages()
  claim Job.run never called
  claim never uses Host

  var pool = take self
  for _ in 0..pool.surplus() {
    invariant pool.keeps_pages_of(old self)

    pool.withdraw_mark()
  }

  Pool { free_pages, busy_pages, waiting: marked, stalled, unfinished, handlers, .. } = take pool
  marked.drop_empty()
  stalled.drop_empty()

  unfinished_pages = unfinished.map(job => job.page())
  var remaining = take handlers
  for job in take unfinished { job.finish(edit remaining) }
  Closed {
    free: free_pages.into_list().map(Deed.new),
    busy: busy_pages.into_list().map(Deed.new),
    unfinished: unfinished_pages,
  }
}

// Moves a waiting mark to an unmarked page that no guest has. Its handler is then due.
fn Pool.move_mark(edit self, from: Page, to: Page) {
  proved require @waiting.has(from) and (@busy_pages.has(to) or @free_pages.has(to))
  proved require every lease: Lease {
    if @leases.is_good(lease) { lease.page != to }
  }

  claim @keeps_target_of(old self) and @total_released == old @total_released
  claim @stalled.has(to) and (old @waiting).handler_id(from) == @stalled[to].handler_id
  claim @stalled.size == old @stalled.size + 1
  claim every page, job in old @stalled { has_job(@stalled, page, job) }
  claim every page, job in @stalled { page == to or has_job(old @stalled, page, job) }
  claim @waiting.is_part_of(old @waiting) and @waiting.size() == (old @waiting).size() - 1
  claim if (old @waiting.ordinary).has(from) {
    identical(@waiting.urgent, old @waiting.urgent) and identical(@waiting.line, old @waiting.line)
  } else {
    @waiting.ordinary.size == old @waiting.ordinary.size
  }

  claim @free_pages.size == old @free_pages.size - if (old @free_pages).has(to) { 1 } else { 0 }
  claim every page: Page {
    @waiting.has(page) == ((old @waiting).has(page) and page != from)
  }

  claim every page: Page {
    @busy_pages.has(page) == (((old @busy_pages).has(page) and page != to) or page == from)
  }

  claim every page: Page {
    @free_pages.has(page) == ((old @free_pages).has(page) and page != to)
  }

  if not @busy_pages.swap_remove(to) { @free_pages.swap_remove(to) }
  add_job(edit @stalled, to, @waiting.remove(from).moved_to(to))
  @busy_pages.add(from)
}

// Runs a stalled page's handler. The page leaves the pool as soon as it's released, even if the
// handler then fails.
fn Pool.run_stalled(edit self, page: Page) -> Failed? {
  spec is_released = result is none or (result is some(f) and f.is_released)

  claim @keeps_target_of(old self) and @handlers.replaces_none_of(old @handlers)
  claim @keeps_all_but_retries_of(old self)
  claim @total_released == old @total_released + if is_released { 1 } else { 0 }
  claim if result is some(failed) { failed.page == page }
  claim before Job.run(job, _) { has_job(old @stalled, page, job) }
  claim Job.run.calls.size == 1
    and failed_runs() == if result is some(failed) { [failed] } else { [] }
  claim @retries_due() == (old self).retries_due() - if result is none { 1 } else { 0 }
  claim every other: Page {
    @stalled.has(other) == ((old @stalled).has(other) and not (other == page and is_released))
  }

  claim every other, job in @stalled { has_job(old @stalled, other, job) }
  claim @unfinished_pages()
    == (old self).unfinished_pages() + if result is not none and is_released { [page] } else { [] }

  var job = @stalled.swap_remove(page) else panic("the page is stalled")
  failed = job.run(@handlers)
  if not job.has_released() {
    add_job(edit @stalled, page, job)
    return failed
  }

  @size -= 1
  @total_released += 1
  if failed is none { job.finish(edit @handlers) } else { @unfinished.push(job) }
  failed
}

// Runs a handler whose page has already left the pool. This takes just the fields that it needs,
// since the pool's claims don't hold while `retry` has the due jobs.
fn run_unfinished(take due: Job, edit unfinished: List<Job>, edit handlers: Handlers) -> Failed? {
  proved require due.is_spent()

  var job = take due
  failed = job.run(handlers)
  if failed is none { job.finish(edit handlers) } else { unfinished.push(job) }
  failed
}

fn Pool.has(self, page: Page) -> Bool {
  claim result == (@is_in_use(page) or @is_idle(page))

  @free_pages.has(page) or @busy_pages.has(page) or @waiting.has(page) or @stalled.has(page)
}

fn Pool.surplus(self) -> Int {
  claim result == @size - @free_pages.size - @busy_pages.size

  @waiting.size() + @stalled.size
}

fn remove_last(edit pages: Set<Page>) -> Page {
  require not pages.is_empty()

  page = pages.key_at(pages.size - 1)
  pages.swap_remove(page)
  page
}
