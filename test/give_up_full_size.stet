// Gives up on a million handlers. This would run for hours if a call searched the retries for each
// page that's named, or took time in proportion to the pool's size.
import hugepool { Counts, Deed, GivenUp, HandlerError, Host, Lease, Page, Pool, Release }
import random
import runs

const page_count = 1_000_000
const half = page_count / 2

shared type CountingHost { allocated: Int = 0, lent: Set<Page> = Set() }

CountingHost is Host {
  fn allocate(edit self) -> Page? {
    @allocated += 1
    @lent.add(Page(@allocated))
    Page(@allocated)
  }

  fn release(edit self, take deed: Deed) {
    page = deed.page
    if not @lent.swap_remove(page) { panic("page {page} was released, but wasn't the pool's") }
  }
}

fn fails_early(edit _release: Release) { fail HandlerError { reason: "the balancer is gone" } }

fn fails_early_or_late(edit release: Release) {
  if Int(release.page) % 2 == 0 { release.commit() }
  fails_early(edit release)
}

fn verify(is_true: Bool, what: Str) {
  if not is_true { panic("expected that {what}") }
}

fn free_and_fail(edit pool: Pool, lease: Lease) {
  freed = pool.free(lease) catch e { panic("{e}") }
  verify(freed is :failed(_), "each handler fails")
}

fn shuffled_pages(leases: [Lease]) -> List<Page> {
  var pages = leases.map(lease => lease.page), rng = random.new(1)
  rng.shuffle(edit pages)
  pages
}

// Runs `check` on a full pool, and gives it the leases.
fn with_full_pool(check: scope fn(edit Pool, [Lease])) {
  runs.keeping(() => {
    var pool = Pool.new()
    _ = pool.set_target(page_count, fails_early)
    leases = List.filled_by(page_count, _ => pool.acquire() else panic("a page is free"))
    check(edit pool, leases)
    verify(pool.retries_due() == 0, "no retry is due")
    _ = pool.close()
  })
}

fn give_up_on_all_at_once(edit pool: Pool, leases: [Lease]) {
  _ = pool.set_target(0, fails_early_or_late)
  for lease in leases { free_and_fail(edit pool, lease) }

  given_up = pool.give_up(shuffled_pages(leases))
  verify(given_up == GivenUp { dropped: page_count, withdrawn: half }, "every handler is dropped")
  verify(pool.counts() == Counts { size: half, free: half }, "every page is free")
  verify(pool.target() == half, "each withdrawal raises the target")
}

fn give_up_on_each_as_it_fails(edit pool: Pool, leases: [Lease]) {
  _ = pool.set_target(0, fails_early_or_late)
  for lease in leases {
    free_and_fail(edit pool, lease)
    verify(pool.give_up([lease.page]).dropped == 1, "one handler is dropped")
  }

  verify(pool.counts() == Counts { size: half, free: half }, "every page is free")
}

fn give_up_while_urgent_marks_wait(edit pool: Pool, leases: [Lease]) {
  _ = pool.set_target(half, fails_early, :urgent)
  for lease in leases[..half] { free_and_fail(edit pool, lease) }
  _ = pool.set_target(0, (edit release) => release.commit(), :urgent)

  given_up = pool.give_up(shuffled_pages(leases))
  verify(given_up == GivenUp { dropped: half, withdrawn: half, released: half }, "the marks move")
  verify(pool.counts() == Counts { size: half, busy: half }, "the guests keep their pages")
}

fn main() {
  with Host = CountingHost {} { with_full_pool(give_up_on_all_at_once) }
  with Host = CountingHost {} { with_full_pool(give_up_on_each_as_it_fails) }
  with Host = CountingHost {} { with_full_pool(give_up_while_urgent_marks_wait) }
}
