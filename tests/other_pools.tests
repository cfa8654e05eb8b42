// A free may arrive at a pool that didn't give its lease, as when one pool has replaced another.
import hugepool {
  Closed, Counts, FakeHost, Host, Lease, NotInUse, Page, Pool, Release, Resize, Urgency,
}
import runs

with Host = FakeHost.new(1)

// Handlers tell this that they've run.
port Witness {
  ran()
}

fn handler(edit release: Release) {
  Witness.ran()
  release.commit()
}

const refusal = NotInUse { page: Page(1) }

// Runs `check` on a new pool whose only page is page 1, and gives it the lease of that page.
fn with_guest(check: scope fn(edit Pool, Lease)) -> Lease {
  runs.keeping(() => {
    var pool = Pool.new()
    _ = pool.set_target(1, handler)
    lease = pool.acquire() else panic("a page is free")
    expect lease.page == Page(1)
    check(edit pool, lease)
    _ = pool.close()
    lease
  })
}

fn lease_of_closed_pool() -> Lease {
  with_guest((edit pool, lease) => {
    expect pool.free(lease) == :kept
    expect pool.set_target(0, handler) == Resize { released: 1 }
  })
}

test "a free that's resent to a new pool doesn't take the page from its guest" {
  a = lease_of_closed_pool()
  _ = with_guest((edit pool, b) => {
    expect pool.free(a) fails refusal
    expect pool.counts() == Counts { size: 1, busy: 1 } and pool.acquire() is none
    expect pool.free(b) == :kept
  })
}

test "a free that's resent to a new pool doesn't release its guest's marked page" {
  a = lease_of_closed_pool()
  _ = with_guest((edit pool, b) => {
    expect pool.set_target(0, handler, each(Urgency.all)) == Resize { marked: 1 }

    expect pool.free(a) fails refusal
    expect Witness.ran never called and pool.total_released == 0
    expect pool.surplus_pages() == [Page(1)] and Host.lent.has(Page(1))
    expect pool.free(b) == :released
  })
}

test "a pool refuses the lease of one that's open and has another host" {
  _ = with_guest((edit first, a) => {
    with Host = FakeHost.new(1) {
      _ = with_guest((edit second, b) => {
        expect a != b
        expect second.free(a) fails refusal
        expect second.counts() == Counts { size: 1, busy: 1 }
        expect second.free(b) == :kept
      })
    }

    expect first.free(a) == :kept
  })
}

test "a pool refuses the lease of each of the 999 that came before it" {
  earlier = List.filled_by(999, _ => lease_of_closed_pool())
  _ = with_guest((edit pool, own) => {
    for lease in earlier { expect pool.free(lease) fails refusal }
    expect pool.free(own) == :kept
  })
}

const pool_count = 3
const max_target = 2

type Slot = Int where 0 <= it < pool_count
type Target = Int where 0 <= it <= max_target

type Step = set_target(Slot, Target, Urgency) | acquire(Slot) | free(Slot) | replace(Slot)

// Knows whose each lease is by where it came from, and never by comparing it.
type Guests {
  using: List<List<Lease>> = List.filled(pool_count, []),  // For the pool in each slot.
  gone: List<Lease> = [],                                  // Freed, or of a pool that's closed.
}

fn Guests.take_step(edit self, edit pools: List<Pool>, step: Step) {
  match step {
    :set_target(slot, target, urgency) => _ = pools[slot].set_target(target, handler, urgency)
    :acquire(slot) => if pools[slot].acquire() is some(lease) { @using[slot].push(lease) }
    :free(slot) => if @using[slot].pop() is some(lease) {
      expect pools[slot].free(lease) succeeds
      @gone.push(lease)
    }
    :replace(slot) => {
      Closed { free, busy, .. } = replace(edit pools[slot], Pool.new()).close()
      for deed in take free { Host.release(deed) }
      for deed in take busy { Host.release(deed) }
      @gone += @using[slot].take()
    }
  }
}

// Sends each pool every lease but those of its own guests.
fn Guests.misdirect_frees(self, edit pools: List<Pool>) {
  for slot, edit pool in pools {
    earlier = (pool.counts(), Host.lent, Witness.ran.calls.size)
    var others = copy @gone
    for other, leases in @using {
      if other != slot { others.extend(leases) }
    }

    for lease in others { expect pool.free(lease) fails NotInUse { page: lease.page } }
    expect (pool.counts(), Host.lent, Witness.ran.calls.size) == earlier
  }
}

// Returns every lease that was given, and also misdirects `foreign`.
fn follow(steps: [Step], foreign: [Lease]) -> List<Lease> {
  runs.keeping(() => {
    var pools = List<Pool>(), guests = Guests { gone: copy foreign }
    for _ in 0..pool_count { pools.push(Pool.new()) }
    for step in steps {
      guests.take_step(edit pools, step)
      guests.misdirect_frees(edit pools)
    }

    for slot in 0..pool_count { guests.take_step(edit pools, :replace(slot)) }
    for pool in take pools { _ = pool.close() }
    guests.gone
  })
}

// The second run repeats the first on another host, so that its pools have just the same history.
test "each pool accepts the leases that it gave, once each, and no others" (steps: List<Step>)
    with Host = FakeHost.new(2 * max_target) {
  first = follow(steps, foreign: [])
  with Host = FakeHost.new(2 * max_target) { _ = follow(steps, foreign: first) }
}
