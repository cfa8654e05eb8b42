// Runs a pool as a real program would: one task owns it, the guests and the operator are other
// tasks, and the handlers wait for a balancer whose calls may be lost or late.
import hugepool { Counts, FakeHost, HandlerError, Host, Lease, Page, Pool, Release }
import queue { Queue }
import runs
import sim
import tasks

port Balancer {
  notify(page: Page) within 1s -> noted | busy
}

shared type FakeBalancer { heard: Set<Page> = Set() }

FakeBalancer is Balancer {
  fn notify(edit self, page: Page) -> Balancer.notify {
    if sim.should_fail("the balancer is busy") { return :busy }
    @heard.add(page)
    :noted
  }
}

with Host = FakeHost.new(4), Balancer = FakeBalancer {}, Events = Queue<Event>.new(8)

type Event = freed(Lease) | target(Size)

shared port Events = Queue<Event> { handle }

fn events(take request: queue.Request<Event>) -> queue.Response<Event> { Events.handle(request) }

fn notify(page: Page) {
  if Balancer.notify(page) is not :noted { fail HandlerError { reason: "no answer" } }
}

// It can fail on either side of the release.
fn handler(edit release: Release) {
  notify(release.page)
  release.commit()
  notify(release.page)
}

// Follows the events, and then retries until every handler has succeeded.
fn own_pool(edit pool: Pool) {
  while queue.pop(events) is :ok(event) {
    match event {
      :freed(lease) => _ = pool.free(lease) catch e { panic("{e}") }
      :target(new) => _ = pool.set_target(new, handler)
    }

    expect pool.counts().size == Host.lent.size
  }

  while pool.retries_due() > 0 { _ = pool.retry() }
}

// Each event comes from a task of its own.
fn send_events(all: [Event]) {
  tasks.each_index(all.size, sender => { expect queue.put(events, all[sender]) })
  queue.close(events)
}

// Leases four pages and marks them all. Their guests then free them while the operator sets a
// target.
fn shrink_and_change_to(target: Size) -> Counts {
  runs.keeping(() => {
    var pool = Pool.new()
    _ = pool.set_target(4, handler)
    frees = List.filled_by(4, _ => Event.freed(pool.acquire() else panic("a page is free")))
    _ = pool.set_target(0, handler)

    _ = tasks.all(() => own_pool(edit pool), () => send_events([Event.target(target)] + frees))
    counts = pool.counts()
    _ = pool.close()
    counts
  })
}

test "whatever the balancer does, each page is released once and the balancer hears of it" {
  counts = simulate(() => shrink_and_change_to(0))
  expect counts == Counts {} and Host.lent.is_empty()
  expect Host.release.calls.size == 4 and Balancer.heard.size == 4
}

test "a raise that races with the guests leaves the pool at its target" {
  counts = simulate(() => shrink_and_change_to(3))
  expect counts == Counts { size: 3, free: 3 } and Host.lent.size == 3
  expect Host.release.calls.size <= 4
}
