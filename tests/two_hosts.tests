// A program may have a host and a pool for each memory node, with the same handler code for all.
// test/wrong_host.sh has the ways of doing that which are refused.
import hugepool { Counts, FakeHost, Host, Page, Pool }
import runs
import tasks
import ./helpers { just_release }

// Runs one node as README does, with a guest on its page 1. If it shrinks, it does so while the
// other is waiting. Returns the pages that its host has lent by the end, and its pool's counts.
fn run_node(shrinks: Bool) -> (List<Page>, Counts) {
  var host = FakeHost.new(1)
  counts = with Host = edit host {
    runs.keeping(() => {
      var pool = Pool.new()
      _ = pool.set_target(1, just_release)
      lease = pool.acquire() else panic("a page is free")
      _ = tasks.sleep(if shrinks { 1s } else { 1m })
      if shrinks {
        _ = pool.set_target(0, just_release)
        expect pool.free(lease) == :released
      }

      left = pool.counts()
      _ = pool.close()
      left
    })
  }

  (host.lent.keys(), counts)
}

test "two nodes that run at once with the same handler each keep to their own host" {
  (first, second) = simulate(() => tasks.all(() => run_node(false), () => run_node(true)))
  expect second == ([], Counts {})
  expect first == ([Page(1)], Counts { size: 1, busy: 1 })
}
