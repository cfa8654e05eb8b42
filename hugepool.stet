// A pool of huge pages that an operator can shrink while guests are using it.
//
// Free pages go back to the host at once. Busy ones are marked as surplus, and each gets a handler
// that releases it when its guest frees it. Use a pool inside `runs.keeping` or `runs.scope`, which
// lets it keep those handlers, and end it with `close`.
//
// This file has the types, the rules that always hold, and the calls that make or read a pool. Each
// call that changes one is in a part, with its claims and its steps.

pub module

part pool/target     // set_target(target, handler, urgency) -> Resize
part pool/shrinking  //   The steps of lowering the target.
part pool/raising    //   The steps of raising it.
part pool/guests     // acquire() -> Lease?, and free(lease) -> Freed
part pool/hurrying   // hurry() -> Hurried
part pool/retrying   // retry() -> List<Failed>
part pool/giving_up  // give_up(pages) -> GivenUp
part pool/closing    // close() -> Closed
part pool/steps      // The steps that several of those share.
part pool/specs      // The terms that their claims use.

import ./deeds
import ./handlers { HandlerId, Handlers }
import ./job_maps { add_job, has_job, remove_job }
import ./leases { Leases }
import ./marks { Job }
import ./scopes { insist_on_scope_host }
import ./waiting { Waiting }

// A page only goes back to the host as a free page in a shrink, or by using up its mark.
claim never uses Host.release except [Pool.release_free_page, Release.commit]

// The only other deeds are those that `close` hands over.
claim never uses Deed.new except [Pool.release_free_page, Release.commit, Pool.close]

// `free`, `hurry` and `retry` neither make marks nor withdraw them. So when they count a page as
// released, and it stops being surplus, its mark has been used to give it to the host.
claim never uses Job.new except [Pool.set_target]
claim never uses Job.withdraw except [Pool.set_target, Pool.give_up, Pool.close]

// Only `free`, `hurry` and `give_up` move marks, and only those that are waiting.
claim never uses Job.moved_to except [Pool.move_mark]
claim never uses Pool.move_mark except [Pool.free, Pool.hurry, Pool.give_up]

// Whatever number the host knows a page by, such as its address or its frame number.
pub type Page = distinct Int

// Where pages come from and go back to. Neither operation may wait, since a timeout would leave it
// unknown whose the page is.
pub port Host {
  // Returns a page that the pool doesn't have, or none if the host has no more. It may be one that
  // the pool released earlier.
  allocate() -> Page?

  // Takes back `deed.page`. A user's host provides this, but only the pool can call it.
  internal release(take deed: Deed)
}

// Runs when a guest frees a surplus page, and releases it by calling `commit`. If it returns
// without doing so, the page is released for it. If it fails, `Pool.retry` runs it again from the
// start, with the same Release. Once that's committed, the page's memory may be someone else's.
pub type Handler = later fn(edit Release) fails HandlerError

pub data HandlerError { reason: Text }

HandlerError is Shown {
  fn text(self) -> Text { @reason }
}

// An ordinary mark waits for its own page to be freed. An urgent one also takes any unmarked page
// that's freed sooner, so new guests get no pages while it waits.
pub type Urgency = ordinary | urgent

pub type Deed = deeds.Deed
pub type Lease = leases.Lease
pub type Release = marks.Release

pub unique type Pool {
  pub readonly total_reduction: Size,  // The sum of all the amounts that the target was lowered by.
  pub readonly total_released: Size,
  size: Size,
  free_pages: Set<Page>,
  busy_pages: Set<Page>,
  waiting: Waiting,  // Surplus pages that their guests still have.

  // A handler that has failed is due for a retry. If it failed before its release, its page is
  // *stalled*: no guest has it, but it's still surplus.
  stalled: Map<Page, Job>,

  // If it failed after its release, the handler is *unfinished*. These aren't kept by page, since
  // the host may have given the pool that page again.
  unfinished: List<Job>,

  handlers: Handlers,  // One for each shrink that still has a job.
  leases: Leases,
}
  claim @size == @free_pages.size + @busy_pages.size + @waiting.size() + @stalled.size

  // This holds even once every outstanding mark has become a release.
  claim @total_released + @waiting.size() + @stalled.size <= @total_reduction

  // A page is in one state at a time. So a free or busy one has no mark.
  claim every page in @free_pages {
    not @busy_pages.has(page) and not @waiting.has(page) and not @stalled.has(page)
  }
  claim every page in @busy_pages { not @waiting.has(page) and not @stalled.has(page) }
  claim every page, _ in @stalled { not @waiting.has(page) }

  // No page lies free while an urgent mark could have it.
  claim @waiting.urgent.is_empty() or @free_pages.is_empty()

  // Each surplus page has an unused mark for that very page, and no other handler has a mark.
  // Waiting claims that of its own pages.
  claim every page, job in @stalled { job.can_release(page) }
  claim every job in @unfinished { job.is_spent() }

  // No guest loses its page while its lease is good, and only `acquire` and `free` affect leases.
  claim every lease: Lease {
    if @leases.is_good(lease) { @is_in_use(lease.page) }
  }
  claim every pub method except [acquire, free] { identical(@leases, old @leases) }

  // Its leases all have the id that it was made with, so none is equal to another pool's.
  claim every pub method { @leases.pool_id == old @leases.pool_id }

  // A handler is kept for just as long as some job needs it.
  claim every id: HandlerId { @handlers.job_count(id) == @jobs_with(id) }

  // No stored handler is replaced, so a job that's kept as it is keeps its handler.
  claim every pub method { @handlers.replaces_none_of(old @handlers) }

pub data Counts { size: Size = 0, free: Size = 0, busy: Size = 0, surplus: Size = 0 }

// What one change of the target did, in pages.
pub data Resize {
  released: Size = 0,   // Free pages that went back to the host at once.
  marked: Size = 0,     // Busy pages that became surplus.
  withdrawn: Size = 0,  // Surplus pages that the pool keeps after all.
  allocated: Size = 0,  // New pages from the host.
  missing: Size = 0,    // Pages that the host didn't have.
}

// What became of a page that its guest freed.
pub type Freed = kept | released | failed(Failed)

// What hurrying did.
pub data Hurried {
  made_urgent: Size = 0,  // Marks that were ordinary, including those that then moved.
  released: Size = 0,     // Pages that went back to the host, even if their handlers then failed.
  failures: List<Failed> = [],
}

// What giving up did.
pub data GivenUp {
  dropped: Size = 0,    // Handlers that were due for a retry.
  withdrawn: Size = 0,  // The marks of those that hadn't released their pages.

  // These come from the urgent marks that moved to those pages, if any were waiting.
  released: Size = 0,
  failures: List<Failed> = [],
}

// A handler that failed, and is due for `Pool.retry`. If it had released its page, the handler is
// unfinished. Otherwise the page is stalled, and is still surplus.
pub data Failed { page: Page, is_released: Bool, error: HandlerError }

// What a closed pool still had. Its free and busy pages now belong to the caller, who can give each
// back by passing its deed to the `release` method of its own host.
pub data Closed {
  free: List<Deed>,
  busy: List<Deed>,
  unfinished: List<Page>,  // Pages that were released, but whose handlers never succeeded.
}

// A lease for this page was refused, since it has been freed or is another pool's. The page may
// have another guest.
pub data NotInUse { page: Page }

NotInUse is Shown {
  fn text(self) -> Text { "that lease of page {@page} isn't in use" }
}

// Returns an empty pool, whose target is 0.
pub fn Pool.new() -> Pool uses tasks {
  claim result.counts() == Counts {} and result.total_reduction == 0 and result.total_released == 0
  claim result.leases.given.is_empty()

  Pool {
    total_reduction: 0,
    total_released: 0,
    size: 0,
    free_pages: Set(),
    busy_pages: Set(),
    waiting: Waiting.new(),
    stalled: Map(),
    unfinished: [],
    handlers: Handlers.new(),
    leases: Leases.new(),
  }
}

// The number of pages that the pool means to keep, which is all but the surplus ones.
pub fn Pool.target(self) -> Int {
  claim result == @size - @waiting.size() - @stalled.size

  @free_pages.size + @busy_pages.size
}

pub fn Pool.counts(self) -> Counts {
  claim result.free + result.busy + result.surplus == result.size and result.size == @size
  claim result.free == @free_pages.size and result.busy == @busy_pages.size

  Counts { size: @size, free: @free_pages.size, busy: @busy_pages.size, surplus: @surplus() }
}

// Lists the surplus pages, for a caller that wants to ask its guests to give them up. That includes
// any that were freed, but whose handlers failed before releasing them.
pub fn Pool.surplus_pages(self) -> List<Page> {
  claim every page: Page {
    result.has(page) == (@waiting.has(page) or @stalled.has(page))
  }

  claim result.size == @counts().surplus

  @waiting.pages() + @stalled.keys()
}

// The number of handlers that `retry` would run.
pub fn Pool.retries_due(self) -> Int { @stalled.size + @unfinished.size }

// The number of urgent marks whose pages guests still have.
pub fn Pool.urgent_waiting(self) -> Int { @waiting.urgent.size }
