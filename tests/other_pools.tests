// A free may arrive at a pool that didn't give its lease, as when one pool has replaced another.
import hugepool { Closed, Counts, FakeHost, Host, Lease, NotInUse, Page, Pool, Resize, Urgency }
import runs
import ./helpers { Witness, just_release, with_pool }

with Host = FakeHost.new(1)

const refusal = NotInUse { page: Page(1) }

// Page 1 was that pool's only page, and its host has it back.
fn lease_of_closed_pool() -> Lease {
  var used: Lease? = none
  with_pool(busy: 1, (edit pool, leases) => {
    expect leases[0].page == Page(1) and pool.free(leases[0]) == :kept
    expect pool.set_target(0, just_release) == Resize { released: 1 }
    used = leases[0]
  })

  used else panic("the pool gave a lease")
}

test "a free that's resent to a new pool doesn't take the page from its guest" {
  a = lease_of_closed_pool()
  with_pool(busy: 1, (edit pool, leases) => {
    expect pool.free(a) fails refusal
    expect pool.counts() == Counts { size: 1, busy: 1 } and pool.acquire() is none
    expect leases[0].page == Page(1) and pool.free(leases[0]) == :kept
  })
}

test "a free that's resent to a new pool doesn't release its guest's marked page" {
  a = lease_of_closed_pool()
  with_pool(busy: 1, (edit pool, leases) => {
    expect pool.set_target(0, just_release, each(Urgency.all)) == Resize { marked: 1 }

    expect pool.free(a) fails refusal
    expect Witness.ran never called and pool.total_released == 0
    expect pool.surplus_pages() == [Page(1)] and Host.lent.has(Page(1))
    expect leases[0].page == Page(1) and pool.free(leases[0]) == :released
  })
}

test "a pool refuses the lease of one that's open and has another host" {
  with_pool(busy: 1, (edit first, first_leases) => {
    a = first_leases[0]
    with Host = FakeHost.new(1) {
      with_pool(busy: 1, (edit second, second_leases) => {
        b = second_leases[0]
        expect a.page == b.page and a != b
        expect second.free(a) fails refusal
        expect second.counts() == Counts { size: 1, busy: 1 }
        expect second.free(b) == :kept
      })
    }

    expect first.free(a) == :kept
  })
}

test "a pool refuses the lease of each of the 999 that came before it" {
  earlier = List.filled_by(999, _ => lease_of_closed_pool())
  with_pool(busy: 1, (edit pool, leases) => {
    for lease in earlier { expect pool.free(lease) fails refusal }
    expect leases[0].page == Page(1) and pool.free(leases[0]) == :kept
  })
}

const pool_count = 3
const max_target = 2

type Slot = Int where 0 <= it < pool_count
type Target = Int where 0 <= it <= max_target

type Step = set_target(Slot, Target, Urgency) | acquire(Slot) | free(Slot) | replace(Slot)

// Knows whose each lease is by where it came from, and never by comparing it.
type Guests {
  using: List<List<Lease>> = List.filled(pool_count, []),  // For the pool in each slot.
  gone: List<Lease> = [],                                  // Freed, or of a pool that's closed.
}

fn Guests.take_step(edit self, edit pools: List<Pool>, step: Step) {
  match step {
    :set_target(slot, target, urgency) => _ = pools[slot].set_target(target, just_release, urgency)
    :acquire(slot) => if pools[slot].acquire() is some(lease) { @using[slot].push(lease) }
    :free(slot) => if @using[slot].pop() is some(lease) {
      expect pools[slot].free(lease) succeeds
      @gone.push(lease)
    }
    :replace(slot) => {
      Closed { free, busy, .. } = replace(edit pools[slot], Pool.new()).close()
      for deed in take free { Host.release(deed) }
      for deed in take busy { Host.release(deed) }
      @gone += @using[slot].take()
    }
  }
}

// Sends each pool every lease but those of its own guests.
fn Guests.misdirect_frees(self, edit pools: List<Pool>) {
  for slot, edit pool in pools {
    earlier = (pool.counts(), Host.lent, Witness.ran.calls.size)
    var others = copy @gone
    for other, leases in @using {
      if other != slot { others.extend(leases) }
    }

    for lease in others { expect pool.free(lease) fails NotInUse { page: lease.page } }
    expect (pool.counts(), Host.lent, Witness.ran.calls.size) == earlier
  }
}

// Returns every lease that was given, and also misdirects `foreign`.
fn follow(steps: [Step], foreign: [Lease]) -> List<Lease> {
  runs.keeping(() => {
    var pools = List<Pool>(), guests = Guests { gone: copy foreign }
    for _ in 0..pool_count { pools.push(Pool.new()) }
    for step in steps {
      guests.take_step(edit pools, step)
      guests.misdirect_frees(edit pools)
    }

    for slot in 0..pool_count { guests.take_step(edit pools, :replace(slot)) }
    for pool in take pools { _ = pool.close() }
    guests.gone
  })
}

// The second run repeats the first on another host, so that its pools have just the same history.
test "each pool accepts the leases that it gave, once each, and no others" (steps: List<Step>)
    with Host = FakeHost.new(2 * max_target) {
  first = follow(steps, foreign: [])
  with Host = FakeHost.new(2 * max_target) { _ = follow(steps, foreign: first) }
}
