// Compares the pool with a plain list of pages. The spec doesn't say which pages a pool picks, so
// the model follows the pool's choice, once it has checked that the choice was allowed.
import hugepool {
  Counts, Failed, FakeHost, HandlerError, Host, Lease, NotInUse, Page, Pool, Release, Resize,
}
import runs

// Steps count in groups of pages, so that the same ones suit a small pool and a large one.
const host_groups = 5
const large_group = 50

type Target = Int where 0 <= it <= host_groups + 1
type Choice = Int where 0 <= it < host_groups

// What a handler does in one run.
table Behavior        | commits: Size | is_failure: Bool {
  commit              | 1             | false
  commit_twice        | 2             | false
  forget              | 0             | false
  fail_without_commit | 0             | true
  fail_after_commit   | 1             | true
}

// The handlers that one step runs take turns at these, so that some fail while others succeed.
type Behaviors = [Behavior; 3]

type Step = set_target(Target) | acquire(Choice) | free(Choice, Behavior) | retry(Behaviors)

// A handler is known by its page, and by the number of the step that stored it.
data Stored { page: Page, step: Int }

fn Stored.error(self) -> HandlerError { HandlerError { reason: "page {@page} of step {@step}" } }

// One run of a handler, and whether it found its page already released.
data Run { handler: Stored, was_committed: Bool, behavior: Behavior }

// What the pool should say about this run.
fn Run.failure(self) -> Failed? {
  if not @behavior.is_failure { return none }
  is_released = @was_committed or @behavior.commits > 0
  Failed { page: @handler.page, is_released, error: @handler.error() }
}

shared port Handlers = Script { begin, set_behaviors, take_runs }

type Script { behaviors: Behaviors = [:commit; 3], runs: List<Run> = [] }

fn Script.set_behaviors(edit self, behaviors: Behaviors) { @behaviors = behaviors }

fn Script.take_runs(edit self) -> List<Run> { @runs.take() }

fn Script.begin(edit self, handler: Stored, was_committed: Bool) -> Behavior {
  behavior = @behaviors[@runs.size % @behaviors.size]
  @runs.push(Run { handler, was_committed, behavior })
  behavior
}

fn scripted(edit release: Release, step: Int) {
  handler = Stored { page: release.page, step }
  behavior = Handlers.begin(handler, release.is_committed())
  for _ in 0..behavior.commits { release.commit() }
  if behavior.is_failure { fail handler.error() }
}

with Host = FakeHost.new(host_groups), Handlers = Script {}

type Model {
  group_size: Size,
  free: List<Page> = [],
  busy: List<Page> = [],
  marked: List<Stored> = [],
  stalled: List<Stored> = [],
  unfinished: List<Stored> = [],
  leases: Map<Page, Lease> = Map(),  // The ones that guests haven't freed yet.
  used_leases: List<Lease> = [],
  reduction: Int = 0,
  released: Int = 0,
}

fn Model.surplus(self) -> Int { @marked.size + @stalled.size }

fn pages_of(handlers: [Stored]) -> List<Page> { handlers.map(handler => handler.page) }

fn Model.pages(self) -> List<Page> { @free + @busy + pages_of(@marked + @stalled) }

fn Model.lower(edit self, pool: Pool, by: Int, step: Int, resize: Resize) {
  at_once = min(by, @free.size)
  expect resize == Resize { released: at_once, marked: by - at_once }
  @reduction += by
  @released += at_once
  @free.retain(page => Host.lent.has(page))

  surplus = Set.of(pool.surplus_pages())
  chosen = @busy.filter(page => surplus.has(page))
  expect chosen.size == by - at_once
  @busy.retain(page => not chosen.has(page))
  for page in chosen { @marked.push(Stored { page, step }) }
}

fn Model.raise(edit self, pool: Pool, by: Int, resize: Resize) {
  withdrawn = min(by, @surplus())
  allocated = min(by - withdrawn, host_groups * @group_size - @pages().size)
  expect resize == Resize { withdrawn, allocated, missing: by - withdrawn - allocated }

  surplus = Set.of(pool.surplus_pages())
  unstalled = @stalled.filter(handler => not surplus.has(handler.page))
  expect unstalled.size == min(withdrawn, @stalled.size)
  @stalled.retain(handler => not unstalled.has(handler))
  @free += pages_of(unstalled)

  unmarked = @marked.filter(handler => not surplus.has(handler.page))
  expect unmarked.size == withdrawn - unstalled.size
  @marked.retain(handler => not unmarked.has(handler))
  @busy += pages_of(unmarked)

  new_pages = Host.lent.difference(Set.of(@pages())).keys()
  expect new_pages.size == allocated
  @free += new_pages
}

fn Model.note_run(edit self, run: Run) {
  failure = run.failure()
  if failure is some(failed) and not failed.is_released {
    @stalled.push(run.handler)
    return
  }

  if not run.was_committed { @released += 1 }
  if failure is not none { @unfinished.push(run.handler) }
}

fn Model.free_page(edit self, edit pool: Pool, page: Page, behavior: Behavior) {
  lease = @leases.swap_remove(page) else return
  @used_leases.push(lease)
  Handlers.set_behaviors([behavior; 3])
  if @busy.find(page) is some(at) {
    expect pool.free(lease) == :kept
    @free.push(@busy.remove(at))
  } else {
    at = @marked.find_where(handler => handler.page == page) else panic("no guest had {page}")
    run = Run { handler: @marked.remove(at), was_committed: false, behavior }
    expect pool.free(lease)
      == if run.failure() is some(failed) { :failed(failed) } else { :released }
    expect Handlers.take_runs() == [run]
    @note_run(run)
  }
}

// Every free that has been sent so far arrives again. None of them may change anything.
fn Model.repeat_frees(self, edit pool: Pool) {
  for lease in @used_leases { expect pool.free(lease) fails NotInUse { page: lease.page } }
}

fn Model.retry(edit self, edit pool: Pool, behaviors: Behaviors) {
  Handlers.set_behaviors(behaviors)
  failures = pool.retry()
  ran = Handlers.take_runs()
  expect failures == ran.filter_map(run => run.failure())

  due = @unfinished.take().map(handler => (handler, true))
    + @stalled.take().map(handler => (handler, false))
  expect ran.size == due.size
  expect Set.of(ran.map(run => (run.handler, run.was_committed))) == Set.of(due)
  for run in ran { @note_run(run) }
}

fn Model.take_step(edit self, edit pool: Pool, number: Int, step: Step) {
  match step {
    :set_target(groups) => {
      target = groups * @group_size
      change = target - (@free.size + @busy.size)
      resize = pool.set_target(target, (edit release) => scripted(edit release, number))
      if change < 0 { @lower(pool, -change, number, resize) } else { @raise(pool, change, resize) }
    }
    :acquire(extra) => for _ in 0..(extra + 1) * @group_size {
      if pool.acquire() is some(lease) {
        page = lease.page
        @leases[page] = lease
        @busy.push(@free.remove(@free.find(page) else panic("page {page} wasn't free")))
      } else {
        expect @free.is_empty()
      }
    }
    :free(choice, behavior) => for number_in_group in 1..=@group_size {
      @free_page(edit pool, Page(choice * @group_size + number_in_group), behavior)
    }
    :retry(behaviors) => @retry(edit pool, behaviors)
  }
}

fn Model.compare(self, pool: Pool) {
  size = @pages().size
  expect pool.counts() == Counts { size, free: @free.size, busy: @busy.size, surplus: @surplus() }
  expect pool.target() == @free.size + @busy.size
  expect pool.surplus_pages().sorted() == pages_of(@marked + @stalled).sorted()
  expect pool.retries_due() == @stalled.size + @unfinished.size
  expect Host.lent == Set.of(@pages()) and Host.lent.size == size
  expect pool.total_reduction == @reduction and pool.total_released == @released
  expect Host.release.calls.size == @released and @released + @surplus() <= @reduction

  // No handler ran but those that the step expected.
  expect Handlers.take_runs().is_empty()
}

fn follow(steps: [Step], group_size: Size = 1) {
  runs.keeping(() => {
    var pool = Pool.new(), model = Model { group_size }
    for number, step in steps {
      model.take_step(edit pool, number, step)
      model.repeat_frees(edit pool)
      model.compare(pool)
    }

    closed = pool.close()
    expect closed.free.map(deed => deed.page).sorted()
      == (model.free + pages_of(model.stalled)).sorted()
    expect closed.busy.map(deed => deed.page).sorted()
      == (model.busy + pages_of(model.marked)).sorted()
    expect closed.unfinished.sorted() == pages_of(model.unfinished).sorted()
    expect Host.release.calls.size == model.released and Handlers.take_runs().is_empty()
  })
}

test "an empty pool agrees with the model" (steps: List<Step>) { follow(steps) }

// Random steps seldom get this far by themselves.
const half_done_shrink: List<Step> = [
  :set_target(5),
  :acquire(4),
  :set_target(0),
  :free(0, :fail_without_commit),
  :free(1, :fail_after_commit),
  :free(2, :fail_without_commit),
]

test "a pool in the middle of a shrink agrees with the model" (steps: List<Step>) {
  follow(half_done_shrink + steps)
}

type FewSteps = List<Step> where it.size <= 8

test "a large pool agrees with the model" (steps: FewSteps)
    with Host = FakeHost.new(host_groups * large_group) {
  follow(half_done_shrink + steps, large_group)
}

test "each kind of handler works on every page of a large pool"
    with Host = FakeHost.new(host_groups * large_group) {
  first = each(Behavior.all)
  second = each(Behavior.all)
  var steps: List<Step> = [:set_target(5), :acquire(4), :set_target(0)]
  for group in 0..host_groups { steps.push(:free(group, first)) }
  follow(steps + [:retry([second; 3]), :retry([:commit; 3])], large_group)
}
