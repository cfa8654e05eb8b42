// A pool of huge pages that an operator can shrink while guests are using it.

pub module

// Whatever number the host knows a page by, such as its address or its frame number.
pub type Page = distinct Int

// Where pages come from and go back to. Neither operation may wait, since a timeout would leave it
// unknown whose the page is.
pub port Host {
  // Returns a page that the pool doesn't have, or none if the host has no more. It may be one that
  // the pool released earlier.
  allocate() -> Page?

  release(page: Page)
}

// A pool can't be copied, since both copies would release the same pages.
pub unique type Pool { size: Size, free_pages: Set<Page>, busy_pages: Set<Page> }

pub data Counts { size: Size = 0, free: Size = 0, busy: Size = 0 }

// What one change of the target did, in pages.
pub data Resize {
  released: Size = 0,   // Free pages that went back to the host at once.
  allocated: Size = 0,  // New pages from the host.
  missing: Size = 0,    // Pages that the host didn't have.
}

// No guest has this page, so it can't be freed.
pub data NotInUse { page: Page }

NotInUse is Shown {
  fn text(self) -> Text { "no guest is using page {@page}" }
}

// Returns an empty pool, whose target is 0.
pub fn Pool.new() -> Pool { Pool { size: 0, free_pages: Set(), busy_pages: Set() } }

// The number of pages that the pool means to keep.
pub fn Pool.target(self) -> Int { @free_pages.size + @busy_pages.size }

pub fn Pool.counts(self) -> Counts {
  Counts { size: @size, free: @free_pages.size, busy: @busy_pages.size }
}

// Lowering the target releases free pages, and raising it allocates new ones. If the host runs out,
// the target stops at what the pool could get.
pub fn Pool.set_target(edit self, target: Size) -> Resize uses Host {
  if target < @target() { @shrink_by(@target() - target) } else { @grow_by(target - @target()) }
}

// Gives a free page to a guest, or returns none if there isn't one.
pub fn Pool.acquire(edit self) -> Page? {
  if @free_pages.is_empty() { return none }
  page = remove_last(edit @free_pages)
  @busy_pages.add(page)
  page
}

// Takes a page back from its guest.
pub fn Pool.free(edit self, page: Page) fails NotInUse {
  if not @busy_pages.swap_remove(page) { fail NotInUse { page } }
  @free_pages.add(page)
}

fn Pool.shrink_by(edit self, count: Size) -> Resize {
  released = min(count, @free_pages.size)
  for _ in 0..released { @release_free_page() }
  Resize { released }
}

fn Pool.grow_by(edit self, count: Size) -> Resize {
  var allocated = 0
  while allocated < count and @allocate_page() { allocated += 1 }
  Resize { allocated, missing: count - allocated }
}

fn Pool.release_free_page(edit self) {
  Host.release(remove_last(edit @free_pages))
  @size -= 1
}

// Returns false if the host has no more pages.
fn Pool.allocate_page(edit self) -> Bool {
  page = Host.allocate() else return false
  if @has(page) { panic("the host allocated a page that the pool already has") }
  @free_pages.add(page)
  @size += 1
  true
}

fn Pool.has(self, page: Page) -> Bool { @free_pages.has(page) or @busy_pages.has(page) }

fn remove_last(edit pages: Set<Page>) -> Page {
  require not pages.is_empty()

  page = pages.key_at(pages.size - 1)
  pages.swap_remove(page)
  page
}
