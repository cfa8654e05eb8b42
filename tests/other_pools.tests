// A free may arrive at a pool that didn't give its lease, as when one pool has replaced another.
import hugepool { Counts, FakeHost, Host, Lease, NotInUse, Page, Pool, Release, Resize, Urgency }
import runs

with Host = FakeHost.new(1)

// Handlers tell this that they've run.
port Witness {
  ran()
}

fn handler(edit release: Release) {
  Witness.ran()
  release.commit()
}

const refusal = NotInUse { page: Page(1) }

// Runs `check` on a new pool whose only page is page 1, and gives it the lease of that page.
fn with_guest(check: scope fn(edit Pool, Lease)) -> Lease {
  runs.keeping(() => {
    var pool = Pool.new()
    _ = pool.set_target(1, handler)
    lease = pool.acquire() else panic("a page is free")
    expect lease.page == Page(1)
    check(edit pool, lease)
    _ = pool.close()
    lease
  })
}

fn lease_of_closed_pool() -> Lease {
  with_guest((edit pool, lease) => {
    expect pool.free(lease) == :kept
    expect pool.set_target(0, handler) == Resize { released: 1 }
  })
}

test "a free that's resent to a new pool doesn't take the page from its guest" {
  a = lease_of_closed_pool()
  _ = with_guest((edit pool, b) => {
    expect pool.free(a) fails refusal
    expect pool.counts() == Counts { size: 1, busy: 1 } and pool.acquire() is none
    expect pool.free(b) == :kept
  })
}

test "a free that's resent to a new pool doesn't release its guest's marked page" {
  a = lease_of_closed_pool()
  _ = with_guest((edit pool, b) => {
    expect pool.set_target(0, handler, each(Urgency.all)) == Resize { marked: 1 }

    expect pool.free(a) fails refusal
    expect Witness.ran never called and pool.total_released == 0
    expect pool.surplus_pages() == [Page(1)] and Host.lent.has(Page(1))
    expect pool.free(b) == :released
  })
}

test "a pool refuses the lease of one that's open and has another host" {
  _ = with_guest((edit first, a) => {
    with Host = FakeHost.new(1) {
      _ = with_guest((edit second, b) => {
        expect a != b
        expect second.free(a) fails refusal
        expect second.counts() == Counts { size: 1, busy: 1 }
        expect second.free(b) == :kept
      })
    }

    expect first.free(a) == :kept
  })
}

test "a pool refuses the lease of each of the 999 that came before it" {
  earlier = List.filled_by(999, _ => lease_of_closed_pool())
  _ = with_guest((edit pool, own) => {
    for lease in earlier { expect pool.free(lease) fails refusal }
    expect pool.free(own) == :kept
  })
}
