// Takes a million pages through urgent shrinks and hurries. Most calls handle one page or none, so
// this would run for hours if they took time in proportion to the number of marks.
import hugepool {
  Counts, Deed, Freed, HandlerError, Host, Hurried, Lease, Page, Pool, Release, Resize,
}
import random
import runs

const page_count = 1_000_000
const half = page_count / 2
const quarter = page_count / 4

shared type CountingHost { allocated: Int = 0, lent: Set<Page> = Set() }

CountingHost is Host {
  fn allocate(edit self) -> Page? {
    @allocated += 1
    @lent.add(Page(@allocated))
    Page(@allocated)
  }

  fn release(edit self, take deed: Deed) {
    page = deed.page
    if not @lent.swap_remove(page) { panic("page {page} was released, but wasn't the pool's") }
  }
}

fn succeeding(edit release: Release) { release.commit() }

fn failing(edit _release: Release) { fail HandlerError { reason: "the balancer is down" } }

fn verify(is_true: Bool, what: Str) {
  if not is_true { panic("expected that {what}") }
}

fn free(edit pool: Pool, lease: Lease) -> Freed {
  pool.free(lease) catch e { panic("{e}") }
}

// Runs `check` on a full pool, and gives it the leases in a shuffled order.
fn with_full_pool(check: scope fn(edit Pool, [Lease])) {
  runs.keeping(() => {
    var pool = Pool.new(), rng = random.new(1)
    _ = pool.set_target(page_count, succeeding)
    var leases = List.filled_by(page_count, _ => pool.acquire() else panic("a page is free"))
    rng.shuffle(edit leases)
    check(edit pool, leases)
    _ = pool.close()
  })
}

fn shrink_a_page_at_a_time(edit pool: Pool, leases: [Lease]) {
  for target in reverse half..page_count {
    verify(pool.set_target(target, succeeding, :urgent) == Resize { marked: 1 }, "a page is marked")
  }

  for lease in leases[..half] {
    verify(free(edit pool, lease) == :released, "the first half goes")
  }

  for lease in leases[half..] { verify(free(edit pool, lease) == :kept, "the rest are kept") }
  verify(pool.counts() == Counts { size: half, free: half }, "the shrink has ended")
}

fn hurry_and_raise(edit pool: Pool, leases: [Lease]) {
  _ = pool.set_target(quarter, failing)
  surplus = Set.of(pool.surplus_pages())
  for lease in leases {
    if not surplus.has(lease.page) {
      verify(free(edit pool, lease) == :kept, "ordinary marks stay")
    }
  }

  hurried = pool.hurry()
  verify(hurried.made_urgent == 3 * quarter and hurried.released == 0, "every mark is hurried")
  verify(hurried.failures.size == quarter, "a mark moves to each free page")

  for target in reverse 0..quarter {
    _ = pool.set_target(target, failing)
    verify(pool.hurry() == Hurried { made_urgent: 1 }, "a hurry only handles the new mark")
  }

  // Marks leave the middle of the line, and raises then have to step over the gaps.
  marked = Set.of(pool.surplus_pages())
  for lease in leases.filter(lease => surplus.has(lease.page) and marked.has(lease.page))[..half] {
    verify(free(edit pool, lease) is :failed(_), "each handler fails")
  }

  for target in 1..=page_count {
    verify(pool.set_target(target, failing) == Resize { withdrawn: 1 }, "a raise withdraws a mark")
    verify(pool.counts().free == max(target - quarter, 0), "stalled pages come after urgent marks")
  }
}

fn main() {
  with Host = CountingHost {} { with_full_pool(shrink_a_page_at_a_time) }
  with Host = CountingHost {} { with_full_pool(hurry_and_raise) }
}
