// Compares the pool with a plain list of pages. The spec doesn't say which pages a pool picks, so
// the model follows the pool's choice, once it has checked that the choice was allowed.
import hugepool { Counts, FakeHost, HandlerError, Host, NotInUse, Page, Pool, Release, Resize }
import runs

const host_capacity = 5

type Target = Int where 0 <= it <= host_capacity + 1
type Choice = Int where 0 <= it < host_capacity

// What a handler does in one run.
table Behavior        | commits: Size | is_failure: Bool {
  commit              | 1             | false
  commit_twice        | 2             | false
  forget              | 0             | false
  fail_without_commit | 0             | true
  fail_after_commit   | 1             | true
}

type Step = set_target(Target) | acquire(Choice) | free(Choice, Behavior) | retry(Behavior)

// A handler is known by its page, and by the number of the step that stored it.
data Run { page: Page, step: Int }

shared port Handlers = Script { begin, set_behavior, take_runs }

type Script { behavior: Behavior = :commit, runs: List<Run> = [] }

fn Script.set_behavior(edit self, behavior: Behavior) { @behavior = behavior }

fn Script.take_runs(edit self) -> List<Run> { @runs.take() }

fn Script.begin(edit self, run: Run) -> Behavior {
  @runs.push(run)
  @behavior
}

fn scripted(edit release: Release, step: Int) {
  behavior = Handlers.begin(Run { page: release.page, step })
  for _ in 0..behavior.commits { release.commit() }
  if behavior.is_failure { fail HandlerError { reason: "scripted" } }
}

with Host = FakeHost.new(host_capacity), Handlers = Script {}

type Model {
  free: List<Page> = [],
  busy: List<Page> = [],
  marked: List<Run> = [],
  stalled: List<Run> = [],
  unfinished: List<Run> = [],
  reduction: Int = 0,
  released: Int = 0,
}

fn Model.surplus(self) -> Int { @marked.size + @stalled.size }

fn Model.pages(self) -> List<Page> { @free + @busy + (@marked + @stalled).map(run => run.page) }

fn Model.lower(edit self, pool: Pool, by: Int, step: Int, resize: Resize) {
  at_once = min(by, @free.size)
  expect resize == Resize { released: at_once, marked: by - at_once }
  @reduction += by
  @released += at_once
  @free.retain(page => Host.lent.has(page))

  chosen = @busy.filter(page => pool.surplus_pages().has(page))
  expect chosen.size == by - at_once
  @busy.retain(page => not chosen.has(page))
  for page in chosen { @marked.push(Run { page, step }) }
}

fn Model.raise(edit self, pool: Pool, by: Int, resize: Resize) {
  withdrawn = min(by, @surplus())
  allocated = min(by - withdrawn, host_capacity - @pages().size)
  expect resize == Resize { withdrawn, allocated, missing: by - withdrawn - allocated }

  unstalled = @stalled.filter(run => not pool.surplus_pages().has(run.page))
  expect unstalled.size == min(withdrawn, @stalled.size)
  @stalled.retain(run => not unstalled.has(run))
  @free += unstalled.map(run => run.page)

  unmarked = @marked.filter(run => not pool.surplus_pages().has(run.page))
  expect unmarked.size == withdrawn - unstalled.size
  @marked.retain(run => not unmarked.has(run))
  @busy += unmarked.map(run => run.page)

  new_pages = Host.lent.keys().filter(page => not @pages().has(page))
  expect new_pages.size == allocated
  @free += new_pages
}

// Accounts for one run of a handler whose page was still surplus.
fn Model.note_run(edit self, run: Run, behavior: Behavior) {
  if behavior is :fail_without_commit { @stalled.push(run) } else { @released += 1 }
  if behavior is :fail_after_commit { @unfinished.push(run) }
}

fn Model.free_page(edit self, edit pool: Pool, page: Page, behavior: Behavior) {
  if @busy.find(page) is some(at) {
    expect pool.free(page) == :kept
    @free.push(@busy.remove(at))
  } else if @marked.find_where(run => run.page == page) is some(at) {
    run = @marked.remove(at)
    freed = pool.free(page) catch e { panic("{e}") }
    match freed {
      :kept => expect false
      :released => expect not behavior.is_failure
      :failed(failed) => {
        expect behavior.is_failure and failed.page == page
        expect failed.is_released == (behavior.commits > 0)
      }
    }

    expect Handlers.take_runs() == [run]
    @note_run(run, behavior)
  } else {
    expect pool.free(page) fails NotInUse { page }
  }
}

fn Model.retry(edit self, edit pool: Pool, behavior: Behavior) {
  due = @unfinished + @stalled
  expect pool.retry().size == if behavior.is_failure { due.size } else { 0 }
  ran = Handlers.take_runs()
  expect ran.size == due.size and due.all(run => ran.has(run))

  if not behavior.is_failure { @unfinished.clear() }
  stalled = @stalled.take()
  for run in ran {
    if stalled.has(run) { @note_run(run, behavior) }
  }
}

fn Model.take_step(edit self, edit pool: Pool, number: Int, step: Step) {
  match step {
    :set_target(target) => {
      change = target - (@free.size + @busy.size)
      resize = pool.set_target(target, (edit release) => scripted(edit release, number))
      if change < 0 { @lower(pool, -change, number, resize) } else { @raise(pool, change, resize) }
    }
    :acquire(extra) => for _ in 0..=extra {
      if pool.acquire() is some(page) {
        @busy.push(@free.remove(@free.find(page) else panic("page {page} wasn't free")))
      } else {
        expect @free.is_empty()
      }
    }
    :free(choice, behavior) => {
      Handlers.set_behavior(behavior)
      @free_page(edit pool, Page(choice + 1), behavior)
    }
    :retry(behavior) => {
      Handlers.set_behavior(behavior)
      @retry(edit pool, behavior)
    }
  }
}

fn Model.compare(self, pool: Pool) {
  size = @pages().size
  expect pool.counts() == Counts { size, free: @free.size, busy: @busy.size, surplus: @surplus() }
  expect pool.retries_due() == @stalled.size + @unfinished.size
  expect Host.lent == Set.of(@pages()) and Host.lent.size == size
  expect pool.total_reduction == @reduction and pool.total_released == @released
  expect Host.release.calls.size == @released and @released + @surplus() <= @reduction

  // No handler ran but those that the step expected.
  expect Handlers.take_runs().is_empty()
}

fn follow(steps: [Step]) {
  runs.keeping(() => {
    var pool = Pool.new(), model = Model {}
    for number, step in steps {
      model.take_step(edit pool, number, step)
      model.compare(pool)
    }

    closed = pool.close()
    expect Set.of(closed.free) == Set.of(model.free + model.stalled.map(run => run.page))
    expect Set.of(closed.busy) == Set.of(model.busy + model.marked.map(run => run.page))
    expect closed.unfinished.size == model.unfinished.size
    expect Host.release.calls.size == model.released and Handlers.take_runs().is_empty()
  })
}

test "an empty pool agrees with the model" (steps: List<Step>) { follow(steps) }

// Random steps seldom get this far by themselves.
test "a pool in the middle of a shrink agrees with the model" (steps: List<Step>) {
  start: List<Step> = [
    :set_target(5),
    :acquire(4),
    :set_target(0),
    :free(0, :fail_without_commit),
    :free(1, :fail_after_commit),
    :free(2, :fail_without_commit),
  ]

  follow(start + steps)
}
