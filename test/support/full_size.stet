// What the full-size scripts share.
import hugepool { Deed, Freed, Host, Lease, Page, Pool }
import random
import /tests/helpers { Witness }

// That's 2 TB of 2 MB pages.
pub const page_count = 1_000_000

pub fn verify(is_true: Bool, what: Str) {
  if not is_true { panic("expected that {what}") }
}

pub fn free(edit pool: Pool, lease: Lease) -> Freed {
  pool.free(lease) catch e { panic("{e}") }
}

pub fn shuffled(leases: [Lease]) -> List<Lease> {
  var all = copy leases, rng = random.new(1)
  rng.shuffle(edit all)
  all
}

// Lends the pages `first`, `first + step` and so on, and panics if it gets one that it hasn't lent.
pub shared type CountingHost { next: Int, step: Int, pub readonly lent: Set<Page> = Set() }

pub fn CountingHost.new(first: Int = 1, step: Int = 1) -> CountingHost {
  CountingHost { next: first, step }
}

pub CountingHost is Host {
  fn allocate(edit self) -> Page? {
    page = Page(@next)
    @next += @step
    @lent.add(page)
    page
  }

  fn release(edit self, take deed: Deed) {
    page = deed.page
    if not @lent.swap_remove(page) { panic("page {page} was released, but wasn't the pool's") }
  }
}

// The shared handlers need a Witness, though no script asks what ran.
pub data NoWitness {}

pub NoWitness is Witness {
  fn ran(self, _name: Str, _page: Page, _was_committed: Bool) {}
}
