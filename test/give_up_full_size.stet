// Gives up on a million handlers. This would run for hours if a call searched the retries for each
// page that's named, or took time in proportion to the pool's size.
import hugepool { Counts, GivenUp, Host, Lease, Pool, Release }
import /tests/helpers {
  Witness, fail_after_release, fail_before_release, just_release, pages_of, with_pool,
}
import ./support/full_size { CountingHost, NoWitness, free, page_count, shuffled, verify }

const half = page_count / 2

fn fail_on_either_side(edit release: Release) {
  if Int(release.page) % 2 == 0 {
    fail_after_release(edit release)
  } else {
    fail_before_release(edit release)
  }
}

fn free_and_fail(edit pool: Pool, lease: Lease) {
  verify(free(edit pool, lease) is :failed(_), "each handler fails")
}

fn give_up_on_all_at_once(edit pool: Pool, leases: [Lease]) {
  _ = pool.set_target(0, fail_on_either_side)
  for lease in leases { free_and_fail(edit pool, lease) }

  given_up = pool.give_up(pages_of(shuffled(leases)))
  verify(given_up == GivenUp { dropped: page_count, withdrawn: half }, "every handler is dropped")
  verify(pool.counts() == Counts { size: half, free: half }, "every page is free")
  verify(pool.target() == half, "each withdrawal raises the target")
  verify(pool.retries_due() == 0, "no retry is due")
}

fn give_up_on_each_as_it_fails(edit pool: Pool, leases: [Lease]) {
  _ = pool.set_target(0, fail_on_either_side)
  for lease in leases {
    free_and_fail(edit pool, lease)
    verify(pool.give_up([lease.page]).dropped == 1, "one handler is dropped")
  }

  verify(pool.counts() == Counts { size: half, free: half }, "every page is free")
  verify(pool.retries_due() == 0, "no retry is due")
}

fn give_up_while_urgent_marks_wait(edit pool: Pool, leases: [Lease]) {
  _ = pool.set_target(half, fail_before_release, :urgent)
  for lease in leases[..half] { free_and_fail(edit pool, lease) }
  _ = pool.set_target(0, just_release, :urgent)

  given_up = pool.give_up(pages_of(shuffled(leases)))
  verify(given_up == GivenUp { dropped: half, withdrawn: half, released: half }, "the marks move")
  verify(pool.counts() == Counts { size: half, busy: half }, "the guests keep their pages")
  verify(pool.retries_due() == 0, "no retry is due")
}

fn main() {
  with Witness = NoWitness {} {
    with Host = CountingHost.new() { with_pool(busy: page_count, give_up_on_all_at_once) }
    with Host = CountingHost.new() { with_pool(busy: page_count, give_up_on_each_as_it_fails) }
    with Host = CountingHost.new() { with_pool(busy: page_count, give_up_while_urgent_marks_wait) }
  }
}
