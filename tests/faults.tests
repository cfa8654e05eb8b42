// Runs a pool as a real program would: one task owns it, the guests and the operator are other
// tasks, and the handlers wait for a balancer whose calls may be lost or late.
import hugepool { Counts, FakeHost, HandlerError, Host, Lease, NotInUse, Page, Pool, Release }
import queue { Queue }
import runs
import sim
import tasks

port Balancer {
  notify(page: Page) within 1s -> noted | busy
}

shared type FakeBalancer { heard: Set<Page> = Set() }

FakeBalancer is Balancer {
  fn notify(edit self, page: Page) -> Balancer.notify {
    if sim.should_fail("the balancer is busy") { return :busy }
    @heard.add(page)
    :noted
  }
}

with Host = FakeHost.new(4), Balancer = FakeBalancer {}, Events = Queue<Event>.new(8)

type Event =
  | freed(Lease)
  | target(Size)
  | urgent_target(Size)
  | hurry
  | give_up(List<Page>)
  | new_guest

shared port Events = Queue<Event> { handle }

fn events(take request: queue.Request<Event>) -> queue.Response<Event> { Events.handle(request) }

fn notify(page: Page) {
  if Balancer.notify(page) is not :noted { fail HandlerError { reason: "no answer" } }
}

// It can fail on either side of the release.
fn handler(edit release: Release) {
  notify(release.page)
  release.commit()
  notify(release.page)
}

// Follows the events, and then retries until every handler has succeeded. Returns the leases that
// it gave to new guests, and the pages whose frees it refused.
fn own_pool(edit pool: Pool) -> (List<Lease>, List<Page>) {
  var leases = List<Lease>(), refused = List<Page>()
  while queue.pop(events) is :ok(event) {
    match event {
      :freed(lease) => _ = pool.free(lease) catch NotInUse { page } { refused.push(page) }
      :target(new) => _ = pool.set_target(new, handler)
      :urgent_target(new) => _ = pool.set_target(new, handler, :urgent)
      :hurry => _ = pool.hurry()
      :give_up(pages) => _ = pool.give_up(pages)
      :new_guest => if pool.acquire() is some(lease) { leases.push(lease) }
    }

    expect pool.counts().size == Host.lent.size
    expect pool.urgent_waiting() == 0 or pool.counts().free == 0
  }

  while pool.retries_due() > 0 { _ = pool.retry() }
  (leases, refused)
}

// Each event comes from a task of its own.
fn send_events(all: [Event]) {
  tasks.each_index(all.size, sender => { expect queue.put(events, all[sender]) })
  queue.close(events)
}

fn race(edit pool: Pool, all: [Event]) -> (List<Lease>, List<Page>) {
  tasks.all(() => own_pool(edit pool), () => send_events(all)).0
}

// Leases four pages and marks them all. Their guests then free them while the operator sets a
// target.
fn shrink_and_change_to(target: Size) -> Counts {
  runs.keeping(() => {
    var pool = Pool.new()
    _ = pool.set_target(4, handler)
    frees = List.filled_by(4, _ => Event.freed(pool.acquire() else panic("a page is free")))
    _ = pool.set_target(0, handler)

    (_, refused) = race(edit pool, [Event.target(target)] + frees)
    expect refused.is_empty()
    counts = pool.counts()
    _ = pool.close()
    counts
  })
}

test "whatever the balancer does, each page is released once and the balancer hears of it" {
  counts = simulate(() => shrink_and_change_to(0))
  expect counts == Counts {} and Host.lent.is_empty()
  expect Host.release.calls.size == 4 and Balancer.heard.size == 4
}

test "a raise that races with the guests leaves the pool at its target" {
  counts = simulate(() => shrink_and_change_to(3))
  expect counts == Counts { size: 3, free: 3 } and Host.lent.size == 3
  expect Host.release.calls.size <= 4
}

// Two guests each send their free twice, while others ask for pages and the operator resizes.
fn resend_frees() {
  runs.keeping(() => {
    var pool = Pool.new()
    _ = pool.set_target(2, handler)
    frees = List.filled_by(2, _ => Event.freed(pool.acquire() else panic("a page is free")))
    others: List<Event> = [:target(1), :new_guest, :target(2), :new_guest]

    (leases, refused) = race(edit pool, frees + others + frees + others)
    expect refused.sorted() == [Page(1), Page(2)]
    expect Set.of(leases.map(lease => lease.page)).size == leases.size
    for lease in leases { expect Host.lent.has(lease.page) }
    expect pool.close().busy.size == leases.size
  })
}

test "frees that are sent twice take no page from a new guest" { simulate(() => resend_frees()) }

// Two of four guests each send their free twice, while the operator hurries one shrink and starts
// an urgent one. The other two guests never stop.
fn shrink_in_a_hurry() {
  runs.keeping(() => {
    var pool = Pool.new()
    _ = pool.set_target(4, handler)
    leases = List.filled_by(4, _ => pool.acquire() else panic("a page is free"))
    _ = pool.set_target(3, handler)

    frees = leases[..2].map(lease => Event.freed(lease))
    (_, refused) = race(edit pool, frees + [Event.hurry, Event.urgent_target(2)] + frees)
    expect refused.size == 2 and pool.counts() == Counts { size: 2, busy: 2 }
    expect Host.lent == Set.of(leases[2..].map(lease => lease.page))
    expect Host.release.calls.size == 2
    _ = pool.close()
  })
}

test "urgent and hurried shrinks end with the first guests to stop, in any order" {
  simulate(() => shrink_in_a_hurry())
}

// Three of four guests stop during an urgent shrink, while the operator keeps giving up on every
// page and new guests ask for them.
fn give_up_during_a_shrink() {
  runs.keeping(() => {
    var pool = Pool.new()
    _ = pool.set_target(4, handler)
    leases = List.filled_by(4, _ => pool.acquire() else panic("a page is free"))
    _ = pool.set_target(1, handler, :urgent)

    others: List<Event> = [:give_up(leases.map(lease => lease.page)), :new_guest]
    all = leases[..3].flat_map(lease => [Event.freed(lease)] + others)
    (new_leases, refused) = race(edit pool, all)
    expect refused.is_empty() and pool.counts().surplus == 0

    // Each of the three marks was either released, or withdrawn for one more page of target.
    expect Host.release.calls.size + (pool.target() - 1) == 3
    expect pool.counts().busy == 1 + new_leases.size
    for lease in new_leases + [leases[3]] {
      expect Host.lent.has(lease.page) and pool.free(lease) == :kept
    }

    _ = pool.close()
  })
}

test "giving up while guests come and go takes no page from them" {
  simulate(() => give_up_during_a_shrink())
}
