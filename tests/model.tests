// Compares the pool with a plain list of pages. The spec doesn't say which pages a pool picks, so
// the model follows the pool's choice, once it has checked that the choice was allowed.
import hugepool {
  Counts, Failed, FakeHost, Freed, GivenUp, HandlerError, Host, Lease, NotInUse, Page, Pool,
  Release, Resize, Urgency,
}
import runs

// Steps count in groups of pages, so that the same ones suit a small pool and a large one.
const host_groups = 5
const large_group = 50

type Target = Int where 0 <= it <= host_groups + 1
type Choice = Int where 0 <= it < host_groups

// The host never lends the last group's pages.
type Group = Int where 0 <= it <= host_groups
type Groups = List<Group> where it.size <= host_groups + 1

// What a handler does in one run.
table Behavior        | commits: Size | is_failure: Bool {
  commit              | 1             | false
  commit_twice        | 2             | false
  forget              | 0             | false
  fail_before_release | 0             | true
  fail_after_release  | 1             | true
}

// The handlers that one step runs take turns at these, so that some fail while others succeed.
type Behaviors = [Behavior; 3]

type Step =
  | set_target(Target)
  | set_urgently(Target)
  | acquire(Choice)
  | free(Choice, Behavior)
  | retry(Behaviors)
  | hurry(Behaviors)
  | give_up(Groups, Behaviors)

// A handler is known by its page, and by the number of the step that stored it.
data Stored { page: Page, step: Int }

fn Stored.error(self) -> HandlerError { HandlerError { reason: "page {@page} of step {@step}" } }

// One run of a handler, and whether it found its page already released.
data Run { handler: Stored, was_committed: Bool, behavior: Behavior }

// What the pool should say about this run.
fn Run.failure(self) -> Failed? {
  if not @behavior.is_failure { return none }
  is_released = @was_committed or @behavior.commits > 0
  Failed { page: @handler.page, is_released, error: @handler.error() }
}

shared port Handlers = Script { begin, set_behaviors, take_runs }

type Script { behaviors: Behaviors = [:commit; 3], runs: List<Run> = [] }

fn Script.set_behaviors(edit self, behaviors: Behaviors) { @behaviors = behaviors }

fn Script.take_runs(edit self) -> List<Run> { @runs.take() }

fn Script.begin(edit self, handler: Stored, was_committed: Bool) -> Behavior {
  behavior = @behaviors[@runs.size % @behaviors.size]
  @runs.push(Run { handler, was_committed, behavior })
  behavior
}

fn scripted(edit release: Release, step: Int) {
  handler = Stored { page: release.page, step }
  behavior = Handlers.begin(handler, release.is_committed())
  for _ in 0..behavior.commits { release.commit() }
  if behavior.is_failure { fail handler.error() }
}

with Host = FakeHost.new(host_groups), Handlers = Script {}

type Model {
  group_size: Size,
  free: List<Page> = [],
  busy: List<Page> = [],
  waiting: List<Stored> = [],
  urgent_since: Map<Page, Int> = Map(),  // The step in which each waiting urgent mark became so.
  stalled: List<Stored> = [],            // Handlers that failed before their release.
  unfinished: List<Stored> = [],         // Handlers that failed after it.
  leases: Map<Page, Lease> = Map(),      // The ones that guests haven't freed yet.
  used_leases: List<Lease> = [],
  reduction: Int = 0,
  released: Int = 0,
}

fn Model.surplus(self) -> Int { @waiting.size + @stalled.size }

fn pages_of(handlers: [Stored]) -> List<Page> { handlers.map(handler => handler.page) }

fn Model.pages(self) -> List<Page> { @free + @busy + pages_of(@waiting + @stalled) }

// Takes off the waiting marks whose pages the pool no longer lists, and makes those pages busy.
fn Model.unmark(edit self, pool: Pool) -> List<Stored> {
  surplus = Set.of(pool.surplus_pages())
  unmarked = @waiting.filter(handler => not surplus.has(handler.page))
  @waiting.retain(handler => surplus.has(handler.page))
  @urgent_since.retain((page, _) => surplus.has(page))
  @busy += pages_of(unmarked)
  unmarked
}

fn Model.lower(edit self, pool: Pool, by: Int, step: Int, urgency: Urgency, resize: Resize) {
  at_once = min(by, @free.size)
  expect resize == Resize { released: at_once, marked: by - at_once }
  @reduction += by
  @released += at_once
  @free.retain(page => Host.lent.has(page))

  surplus = Set.of(pool.surplus_pages())
  chosen = @busy.filter(page => surplus.has(page))
  expect chosen.size == by - at_once
  @busy.retain(page => not chosen.has(page))
  for page in chosen {
    @waiting.push(Stored { page, step })
    if urgency is :urgent { @urgent_since[page] = step }
  }
}

fn Model.raise(edit self, pool: Pool, by: Int, resize: Resize) {
  withdrawn = min(by, @surplus())
  allocated = min(by - withdrawn, host_groups * @group_size - @pages().size)
  expect resize == Resize { withdrawn, allocated, missing: by - withdrawn - allocated }

  // An urgent mark is waiting until the last waiting mark of either kind has gone.
  before_stalled = if @urgent_since.is_empty() { 0 } else { min(withdrawn, @waiting.size) }
  surplus = Set.of(pool.surplus_pages())
  unstalled = @stalled.filter(handler => not surplus.has(handler.page))
  expect unstalled.size == min(withdrawn - before_stalled, @stalled.size)
  @stalled.retain(handler => not unstalled.has(handler))
  @free += pages_of(unstalled)

  // Ordinary marks go first, so the urgent ones that are left are the earliest.
  earliest = @urgent_since.values().sorted()
  expect @unmark(pool).size == withdrawn - unstalled.size
  expect @urgent_since.values().sorted() == earliest.first_items(@waiting.size)

  new_pages = Host.lent.difference(Set.of(@pages())).keys()
  expect new_pages.size == allocated
  @free += new_pages
}

fn Model.set_target(edit self, edit pool: Pool, groups: Target, urgency: Urgency, step: Int) {
  target = groups * @group_size
  change = target - (@free.size + @busy.size)
  resize = pool.set_target(target, (edit release) => scripted(edit release, step), urgency)
  if change < 0 {
    @lower(pool, -change, step, urgency, resize)
  } else {
    @raise(pool, change, resize)
  }
}

fn Model.note_run(edit self, run: Run) {
  failure = run.failure()
  if failure is some(failed) and not failed.is_released {
    @stalled.push(run.handler)
    return
  }

  if not run.was_committed { @released += 1 }
  if failure is not none { @unfinished.push(run.handler) }
}

fn Model.free_page(edit self, edit pool: Pool, page: Page, behavior: Behavior) {
  lease = @leases.swap_remove(page) else return
  @used_leases.push(lease)
  Handlers.set_behaviors([behavior; 3])
  freed = pool.free(lease) catch e { panic("{e}") }
  if @busy.find(page) is some(at) {
    _ = @busy.remove(at)
    if @urgent_since.is_empty() {
      expect freed == :kept
      @free.push(page)
    } else {
      @expect_run(Stored { page, step: @moved_mark(pool).step }, behavior, freed)
    }
  } else {
    at = @waiting.find_where(handler => handler.page == page) else panic("no guest had {page}")
    @urgent_since.swap_remove(page)
    handler = @waiting.remove(at)
    @expect_run(handler, behavior, freed)
  }
}

// Finds the mark that a free has moved, which has to be one of those that became urgent first.
fn Model.moved_mark(edit self, pool: Pool) -> Stored {
  since = copy @urgent_since
  moved = @unmark(pool)
  expect moved.size == 1 and since.get(moved[0].page) == since.values().min()
  moved[0]
}

fn Model.expect_run(edit self, handler: Stored, behavior: Behavior, freed: Freed) {
  run = Run { handler, was_committed: false, behavior }
  expect freed == if run.failure() is some(failed) { :failed(failed) } else { :released }
  expect Handlers.take_runs() == [run]
  @note_run(run)
}

fn Model.hurry(edit self, edit pool: Pool, behaviors: Behaviors, step: Int) {
  ordinary = pages_of(@waiting).filter(page => not @urgent_since.has(page))
  for page in ordinary { @urgent_since[page] = step }

  Handlers.set_behaviors(behaviors)
  hurried = pool.hurry()
  ran = Handlers.take_runs()
  moved = @unmark(pool)
  expect moved.size == min(ordinary.size, @free.size)
  expect ran.map(run => run.handler.step).sorted() == moved.map(handler => handler.step).sorted()

  released_earlier = @released
  for run in ran {
    expect not run.was_committed
    _ = @free.remove(@free.find(run.handler.page) else panic("{run.handler.page} wasn't free"))
    @note_run(run)
  }

  expect hurried.made_urgent == ordinary.size and hurried.released == @released - released_earlier
  expect hurried.failures == ran.filter_map(run => run.failure())
}

// Every free that has been sent so far arrives again. None of them may change anything.
fn Model.repeat_frees(self, edit pool: Pool) {
  for lease in @used_leases { expect pool.free(lease) fails NotInUse { page: lease.page } }
}

fn Model.retry(edit self, edit pool: Pool, behaviors: Behaviors) {
  Handlers.set_behaviors(behaviors)
  failures = pool.retry()
  ran = Handlers.take_runs()
  expect failures == ran.filter_map(run => run.failure())

  due = @unfinished.take().map(handler => (handler, true))
    + @stalled.take().map(handler => (handler, false))
  expect ran.size == due.size
  expect Set.of(ran.map(run => (run.handler, run.was_committed))) == Set.of(due)
  for run in ran { @note_run(run) }
}

fn Model.give_up(edit self, edit pool: Pool, pages: [Page], behaviors: Behaviors) {
  due_earlier = @stalled.size + @unfinished.size
  var withdrawn = List<Page>()
  for page in pages {
    @unfinished.retain(handler => handler.page != page)
    if @stalled.find_where(handler => handler.page == page) is some(at) {
      withdrawn.push(@stalled.remove(at).page)
    }
  }

  dropped = due_earlier - @stalled.size - @unfinished.size
  Handlers.set_behaviors(behaviors)
  given_up = pool.give_up(pages)
  ran = Handlers.take_runs()

  // Waiting urgent marks take the first of those pages, and the rest become free.
  since = copy @urgent_since
  taken = min(withdrawn.size, since.size)
  expect ran.map(run => run.handler.page) == withdrawn[..taken]
  @free.extend(withdrawn[taken..])

  // The marks that became urgent first are the ones that move, in that order.
  moved = @unmark(pool)
  expect ran.map(run => run.handler.step).sorted() == moved.map(handler => handler.step).sorted()
  since_by_step = Map.of(moved, handler => (handler.step, since[handler.page]))
  expect ran.map(run => since_by_step[run.handler.step]) == since.values().sorted()[..taken]

  released_earlier = @released
  for run in ran {
    expect not run.was_committed
    @note_run(run)
  }

  released = @released - released_earlier
  failures = ran.filter_map(run => run.failure())
  expect given_up == GivenUp { dropped, withdrawn: withdrawn.size, released, failures }
}

fn Model.pages_in(self, group: Group) -> List<Page> {
  List.filled_by(@group_size, index => Page(group * @group_size + index + 1))
}

fn Model.take_step(edit self, edit pool: Pool, number: Int, step: Step) {
  match step {
    :set_target(groups) => @set_target(edit pool, groups, :ordinary, number)
    :set_urgently(groups) => @set_target(edit pool, groups, :urgent, number)
    :acquire(extra) => for _ in 0..(extra + 1) * @group_size {
      if pool.acquire() is some(lease) {
        page = lease.page
        @leases[page] = lease
        @busy.push(@free.remove(@free.find(page) else panic("page {page} wasn't free")))
      } else {
        expect @free.is_empty()
      }
    }
    :free(choice, behavior) => for page in @pages_in(choice) {
      @free_page(edit pool, page, behavior)
    }
    :retry(behaviors) => @retry(edit pool, behaviors)
    :hurry(behaviors) => @hurry(edit pool, behaviors, number)
    :give_up(groups, behaviors) =>
      @give_up(edit pool, groups.flat_map(group => @pages_in(group)), behaviors)
  }
}

fn Model.compare(self, pool: Pool) {
  size = @pages().size
  expect pool.counts() == Counts { size, free: @free.size, busy: @busy.size, surplus: @surplus() }
  expect pool.target() == @free.size + @busy.size
  expect pool.surplus_pages().sorted() == pages_of(@waiting + @stalled).sorted()
  expect pool.retries_due() == @stalled.size + @unfinished.size
  expect pool.urgent_waiting() == @urgent_since.size
  expect pool.urgent_waiting() == 0 or pool.counts().free == 0
  expect Host.lent == Set.of(@pages()) and Host.lent.size == size
  expect pool.total_reduction == @reduction and pool.total_released == @released
  expect Host.release.calls.size == @released and @released + @surplus() <= @reduction

  // No handler ran but those that the step expected.
  expect Handlers.take_runs().is_empty()
}

fn follow(steps: [Step], group_size: Size = 1) {
  runs.keeping(() => {
    var pool = Pool.new(), model = Model { group_size }
    for number, step in steps {
      model.take_step(edit pool, number, step)
      model.repeat_frees(edit pool)
      model.compare(pool)
    }

    closed = pool.close()
    expect closed.free.map(deed => deed.page).sorted()
      == (model.free + pages_of(model.stalled)).sorted()
    expect closed.busy.map(deed => deed.page).sorted()
      == (model.busy + pages_of(model.waiting)).sorted()
    expect closed.unfinished.sorted() == pages_of(model.unfinished).sorted()
    expect Host.release.calls.size == model.released and Handlers.take_runs().is_empty()
  })
}

test "an empty pool agrees with the model" (steps: List<Step>) { follow(steps) }

// Random steps seldom get this far by themselves.
const half_done_shrink: List<Step> = [
  :set_target(5),
  :acquire(4),
  :set_target(0),
  :free(0, :fail_before_release),
  :free(1, :fail_after_release),
  :free(2, :fail_before_release),
]

test "a pool in the middle of a shrink agrees with the model" (steps: List<Step>) {
  follow(half_done_shrink + steps)
}

type FewSteps = List<Step> where it.size <= 8

test "a large pool agrees with the model" (steps: FewSteps)
    with Host = FakeHost.new(host_groups * large_group) {
  follow(half_done_shrink + steps, large_group)
}

// Between them, these have marks of each kind from several shrinks, and free and stalled pages.
const mixed_shrinks: List<List<Step>> = [
  [:set_target(4), :set_urgently(3), :set_urgently(2)],
  [:set_urgently(4), :set_target(3), :set_urgently(1), :free(0, :fail_before_release)],
  [:set_target(4), :set_target(3), :set_target(2), :free(0, :commit), :free(1, :commit)],
]

fn follow_mixed_shrinks(steps: [Step], group_size: Size) {
  full: List<Step> = [:set_target(5), :acquire(4)]
  follow(full + mixed_shrinks[each(0..mixed_shrinks.size)] + steps, group_size)
}

test "a pool in the middle of several shrinks agrees with the model" (steps: List<Step>) {
  follow_mixed_shrinks(steps, 1)
}

test "a large pool in the middle of several shrinks agrees with the model" (steps: FewSteps)
    with Host = FakeHost.new(host_groups * large_group) {
  follow_mixed_shrinks(steps, large_group)
}

// Two groups are stalled, and the first also has handlers from when it was last lent. The marks of
// two urgent shrinks are waiting, and so is an ordinary one.
const failures_and_urgent_marks: List<Step> = [
  :set_target(2),
  :acquire(1),
  :set_target(0),
  :free(0, :fail_after_release),
  :set_target(5),
  :acquire(4),
  :set_urgently(3),
  :free(0, :fail_before_release),
  :free(1, :fail_before_release),
  :set_target(2),
  :set_urgently(1),
  :set_urgently(0),
]

test "giving up while urgent marks wait agrees with the model" (
  groups: Groups,
  behaviors: Behaviors,
  steps: FewSteps,
) {
  follow(failures_and_urgent_marks + [Step.give_up(groups, behaviors)] + steps)
}

test "giving up on every page of a large pool agrees with the model"
    with Host = FakeHost.new(host_groups * large_group) {
  every_page = Step.give_up([0, 1, 2, 3, 4, 5], [each(Behavior.all), :fail_before_release, :commit])
  follow(failures_and_urgent_marks + [every_page, every_page, :retry([:commit; 3])], large_group)
}

test "each kind of handler works on every page of a large pool"
    with Host = FakeHost.new(host_groups * large_group) {
  first = each(Behavior.all)
  second = each(Behavior.all)
  var steps: List<Step> = [:set_target(5), :acquire(4), :set_target(0)]
  for group in 0..host_groups { steps.push(:free(group, first)) }
  follow(steps + [:retry([second; 3]), :retry([:commit; 3])], large_group)
}
