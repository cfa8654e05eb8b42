// Shrinks a pool while three guests are using it. The balancer misses its first message, so one
// handler has to be retried.
import hugepool { Deed, HandlerError, Host, Lease, Page, Pool, Release }
import runs

// A real host would map and unmap memory here.
shared type PrintingHost { allocated: Int = 0 }

PrintingHost is Host {
  fn allocate(edit self) -> Page? {
    @allocated += 1
    Page(@allocated)
  }

  fn release(self, take deed: Deed) { Console.print("  host: got page {deed.page} back") }
}

port Balancer {
  notify(page: Page) -> Bool
}

shared type SleepyBalancer { is_awake: Bool = false }

SleepyBalancer is Balancer {
  fn notify(edit self, _page: Page) -> Bool { replace(edit @is_awake, true) }
}

fn release_and_notify(edit release: Release) {
  release.commit()  // On a retry, this does nothing.
  if not Balancer.notify(release.page) {
    fail HandlerError { reason: "the balancer didn't answer" }
  }

  Console.print("  balancer: heard about page {release.page}")
}

fn set_target(edit pool: Pool, target: Size) {
  Console.print("The operator sets the target to {target}.")
  _ = pool.set_target(target, release_and_notify)
  print_counts(pool)
}

fn free(edit pool: Pool, lease: Lease) {
  Console.print("A guest frees page {lease.page}.")
  if pool.free(lease) is :failed(failed) { Console.print("  handler: {failed.error}") }
  print_counts(pool)
}

fn print_counts(pool: Pool) {
  counts = pool.counts()
  Console.print("  pool: {counts.free} free, {counts.busy} busy, {counts.surplus} surplus")
}

fn operate(edit pool: Pool) {
  set_target(edit pool, 4)

  Console.print("Three guests take a page each.")
  leases = List.filled_by(3, _ => pool.acquire() else panic("the pool has four pages"))
  set_target(edit pool, 1)
  free(edit pool, leases[2])

  Console.print("The failed handler is retried.")
  for failed in pool.retry() { Console.print("  handler: {failed.error}") }

  // This withdraws the other mark, so its page stays in the pool when it's freed.
  set_target(edit pool, 2)
  free(edit pool, leases[1])
}

fn main() {
  // The providers that handlers use go outside the scope that keeps them.
  with Host = PrintingHost {}, Balancer = SleepyBalancer {} {
    runs.keeping(() => {
      var pool = Pool.new()
      operate(edit pool) catch error {
        _ = pool.close()
        fail error
      }

      _ = pool.close()
    })
  }
}
