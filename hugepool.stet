// A pool of huge pages that an operator can shrink while guests are using it.
//
// Free pages go back to the host at once. Busy ones are marked as surplus, and each gets a handler
// that releases it when its guest frees it. Use a pool inside `runs.keeping` or `runs.scope`, which
// lets it keep those handlers, and end it with `close`.

pub module

import ./marks { Job }

// Whatever number the host knows a page by, such as its address or its frame number.
pub type Page = distinct Int

// Where pages come from and go back to. Neither operation may wait, since a timeout would leave it
// unknown whose the page is.
pub port Host {
  // Returns a page that the pool doesn't have, or none if the host has no more. It may be one that
  // the pool released earlier.
  allocate() -> Page?

  release(page: Page)
}

// Runs when a guest frees a surplus page, and releases it by calling `commit`. If it returns
// without doing so, the page is released for it.
pub type Handler = later fn(edit Release)

pub type Release = marks.Release

pub unique type Pool {
  size: Size,
  free_pages: Set<Page>,
  busy_pages: Set<Page>,
  marked: Map<Page, Job>,  // Surplus pages that their guests still have.
}

pub data Counts { size: Size = 0, free: Size = 0, busy: Size = 0, surplus: Size = 0 }

// What one change of the target did, in pages.
pub data Resize {
  released: Size = 0,   // Free pages that went back to the host at once.
  marked: Size = 0,     // Busy pages that became surplus.
  withdrawn: Size = 0,  // Surplus pages that the pool keeps after all.
  allocated: Size = 0,  // New pages from the host.
  missing: Size = 0,    // Pages that the host didn't have.
}

// What became of a page that its guest freed.
pub type Freed = kept | released

// The pages that a closed pool still had. They now belong to the caller.
pub data Closed { free: List<Page>, busy: List<Page> }

// No guest has this page, so it can't be freed.
pub data NotInUse { page: Page }

NotInUse is Shown {
  fn text(self) -> Text { "no guest is using page {@page}" }
}

// Returns an empty pool, whose target is 0.
pub fn Pool.new() -> Pool {
  Pool { size: 0, free_pages: Set(), busy_pages: Set(), marked: Map() }
}

// The number of pages that the pool means to keep, which is all but the surplus ones.
pub fn Pool.target(self) -> Int { @free_pages.size + @busy_pages.size }

pub fn Pool.counts(self) -> Counts {
  Counts { size: @size, free: @free_pages.size, busy: @busy_pages.size, surplus: @marked.size }
}

// Lowering the target releases free pages, and then marks busy ones as surplus, storing `handler`
// with each. Raising it withdraws marks, whose handlers then never run, and only then allocates new
// pages. If the host runs out, the target stops at what the pool could get.
pub fn Pool.set_target(edit self, target: Size, handler: Handler) -> Resize uses Host {
  if target < @target() {
    @shrink_by(@target() - target, handler)
  } else {
    @grow_by(target - @target())
  }
}

// Gives a free page to a guest, or returns none if there isn't one.
pub fn Pool.acquire(edit self) -> Page? {
  if @free_pages.is_empty() { return none }
  page = remove_last(edit @free_pages)
  @busy_pages.add(page)
  page
}

// Takes a page back from its guest, and runs its handler if it's surplus.
pub fn Pool.free(edit self, page: Page) -> Freed fails NotInUse uses Host, tasks {
  if @busy_pages.swap_remove(page) {
    @free_pages.add(page)
    return :kept
  }

  job = @marked.swap_remove(page) else fail NotInUse { page }
  job.run()
  @size -= 1
  :released
}

// Ends the pool. It withdraws the outstanding marks, and releases nothing.
pub fn Pool.close(take self) -> Closed {
  var pool = take self
  while not pool.marked.is_empty() { pool.withdraw_mark() }
  Pool { free_pages, busy_pages, marked, .. } = take pool
  marked.drop_empty()
  Closed { free: free_pages.into_list(), busy: busy_pages.into_list() }
}

fn Pool.shrink_by(edit self, count: Size, handler: Handler) -> Resize {
  released = min(count, @free_pages.size)
  for _ in 0..released { @release_free_page() }
  for _ in released..count { @mark_busy_page(handler) }
  Resize { released, marked: count - released }
}

fn Pool.grow_by(edit self, count: Size) -> Resize {
  withdrawn = min(count, @marked.size)
  for _ in 0..withdrawn { @withdraw_mark() }

  var allocated = 0
  while withdrawn + allocated < count and @allocate_page() { allocated += 1 }
  Resize { withdrawn, allocated, missing: count - withdrawn - allocated }
}

fn Pool.release_free_page(edit self) {
  Host.release(remove_last(edit @free_pages))
  @size -= 1
}

fn Pool.mark_busy_page(edit self, handler: Handler) {
  page = remove_last(edit @busy_pages)
  add_job(edit @marked, page, Job.new(page, handler))
}

fn Pool.withdraw_mark(edit self) { @busy_pages.add(discard_last(edit @marked)) }

// Returns false if the host has no more pages.
fn Pool.allocate_page(edit self) -> Bool {
  page = Host.allocate() else return false
  if @has(page) { panic("the host allocated a page that the pool already has") }
  @free_pages.add(page)
  @size += 1
  true
}

fn Pool.has(self, page: Page) -> Bool {
  @free_pages.has(page) or @busy_pages.has(page) or @marked.has(page)
}

fn remove_last(edit pages: Set<Page>) -> Page {
  require not pages.is_empty()

  page = pages.key_at(pages.size - 1)
  pages.swap_remove(page)
  page
}

fn add_job(edit jobs: Map<Page, Job>, page: Page, take job: Job) {
  if jobs.put(page, job) is some(_other) { panic("a page can only have one mark") }
}

// Withdraws one of these marks, and returns its page.
fn discard_last(edit jobs: Map<Page, Job>) -> Page {
  require not jobs.is_empty()

  page = jobs.key_at(jobs.size - 1)
  job = jobs.swap_remove(page) else panic("the key came from this map")
  job.discard()
  page
}
