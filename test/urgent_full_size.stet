// Takes a million pages through urgent shrinks and hurries. Most calls handle one page or none, so
// this would run for hours if they took time in proportion to the number of marks.
import hugepool { Counts, Host, Hurried, Lease, Pool, Resize }
import /tests/helpers { Witness, fail_before_release, just_release, with_pool }
import ./support/full_size { CountingHost, NoWitness, free, page_count, shuffled, verify }

const half = page_count / 2
const quarter = page_count / 4

fn shrink_a_page_at_a_time(edit pool: Pool, guests: [Lease]) {
  leases = shuffled(guests)
  for target in reverse half..page_count {
    verify(
      pool.set_target(target, just_release, :urgent) == Resize { marked: 1 },
      "a page is marked",
    )
  }

  for lease in leases[..half] {
    verify(free(edit pool, lease) == :released, "the first half goes")
  }

  for lease in leases[half..] { verify(free(edit pool, lease) == :kept, "the rest are kept") }
  verify(pool.counts() == Counts { size: half, free: half }, "the shrink has ended")
}

fn hurry_and_raise(edit pool: Pool, guests: [Lease]) {
  leases = shuffled(guests)
  _ = pool.set_target(quarter, fail_before_release)
  surplus = Set.of(pool.surplus_pages())
  for lease in leases {
    if not surplus.has(lease.page) {
      verify(free(edit pool, lease) == :kept, "ordinary marks stay")
    }
  }

  hurried = pool.hurry()
  verify(hurried.made_urgent == 3 * quarter and hurried.released == 0, "every mark is hurried")
  verify(hurried.failures.size == quarter, "a mark moves to each free page")

  for target in reverse 0..quarter {
    _ = pool.set_target(target, fail_before_release)
    verify(pool.hurry() == Hurried { made_urgent: 1 }, "a hurry only handles the new mark")
  }

  // Marks leave the middle of the line, and raises then have to step over the gaps.
  marked = Set.of(pool.surplus_pages())
  for lease in leases.filter(lease => surplus.has(lease.page) and marked.has(lease.page))[..half] {
    verify(free(edit pool, lease) is :failed(_), "each handler fails")
  }

  for target in 1..=page_count {
    verify(
      pool.set_target(target, fail_before_release) == Resize { withdrawn: 1 },
      "a raise withdraws a mark",
    )
    verify(pool.counts().free == max(target - quarter, 0), "stalled pages come after urgent marks")
  }
}

fn main() {
  with Witness = NoWitness {} {
    with Host = CountingHost.new() { with_pool(busy: page_count, shrink_a_page_at_a_time) }
    with Host = CountingHost.new() { with_pool(busy: page_count, hurry_and_raise) }
  }
}
