// Takes a million pages through each path of a shrink. Most calls handle one page, so this would
// run for hours if they took time in proportion to the pool's size.
import hugepool { Counts, Failed, Host, Page, Pool, Release, Resize }
import /tests/helpers { Witness, closed_after, down }
import ./support/full_size { CountingHost, NoWitness, free, page_count, verify }

const quarter = page_count / 4
const page_bytes = 2 << 20

// Half of the pages' handlers release them on their first run, and the others never do.
fn commits_first(page: Page) -> Bool { Int(page) / page_bytes % 2 == 0 }

shared port Balancer = Switch { is_up, turn_on }

type Switch { is_on: Bool = false }

fn Switch.is_up(self) -> Bool { @is_on }

fn Switch.turn_on(edit self) { @is_on = true }

fn handler(edit release: Release) {
  if commits_first(release.page) { release.commit() }
  if not Balancer.is_up() { fail down }
}

fn failure_of(page: Page) -> Failed {
  Failed { page, is_released: commits_first(page), error: down }
}

// Leaves a quarter of the pages with their guests, and releases the rest.
fn shrink(edit pool: Pool) {
  verify(pool.set_target(page_count, handler).allocated == page_count, "the pool fills")
  leases = List.filled_by(3 * quarter, _ => pool.acquire() else panic("a page is free"))
  lease_of = Map.of(leases, lease => (lease.page, lease))

  // No call may take time or memory for each page in proportion to what the handler holds.
  lent = Set.of(lease_of.keys())
  resize = pool.set_target(0, (edit release) => {
    verify(lent.has(release.page), "a handler's page was a guest's")
    handler(edit release)
  })

  verify(
    resize == Resize { released: quarter, marked: 3 * quarter },
    "free pages go back, and busy ones are marked",
  )

  for target in 1..=quarter {
    verify(pool.set_target(target, handler) == Resize { withdrawn: 1 }, "a raise withdraws a mark")
    verify(pool.retry().is_empty(), "no handler is due")
  }

  surplus = pool.surplus_pages().sorted()
  verify(surplus.size == 2 * quarter and lent.has_all(Set.of(surplus)), "marks are listed")
  for page in surplus {
    freed = free(edit pool, lease_of[page])
    verify(freed == :failed(failure_of(page)), "each handler fails")
  }

  failures = pool.retry().sorted_by(failed => failed.page)
  verify(failures == surplus.map(failure_of), "each handler is retried once")

  Balancer.turn_on()
  verify(pool.retry().is_empty() and pool.retries_due() == 0, "each handler succeeds in the end")
  verify(pool.counts() == Counts { size: quarter, busy: quarter }, "no page is still surplus")
  verify(pool.total_released == 3 * quarter, "each release is counted")
}

fn main() {
  // This host knows pages by their addresses, which start below zero as a kernel's do.
  var host = CountingHost.new(first: -quarter * page_bytes, step: page_bytes)
  closed = with Host = edit host, Balancer = Switch {}, Witness = NoWitness {} {
    closed_after((edit pool, _) => shrink(edit pool))
  }

  busy = closed.busy.map(deed => deed.page)
  verify(busy.sorted() == host.lent.keys().sorted(), "the host got back all other pages")
  verify(closed.free.is_empty() and closed.unfinished.is_empty(), "nothing else is left")
}
