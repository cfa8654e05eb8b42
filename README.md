# hugepool
This Stet package keeps a pool of huge pages that an operator can shrink while virtual machines are using it.

The pool borrows its pages from a *host*, which you provide, and lends them to *guests*. Each guest gets a *lease*, and hands that back to free its page. The *target* is the number of pages that the pool means to keep, which is its free and busy ones.

When the operator lowers the target, free pages go back to the host at once. A busy page can't be taken from its guest, so the pool puts a *mark* on it, which makes it *surplus*. The mark is *waiting* while a guest still has the page. When the guest frees it, the pool runs a *handler* of yours, which releases the page to the host. A handler may log, wait, notify a balancer, or fail and be retried, and it never releases its page twice. If the operator raises the target again, marks are withdrawn before any more pages are allocated.

An *ordinary* mark waits for its own page. When memory is needed right now, an *urgent* one takes the first page to be freed, whichever that is. A page always goes back to the host as a *deed*, which only a pool can make, and which can be used only once.

## Using it
Set `HUGEPOOL` to the full path of this folder, and then make a project that uses it:

```sh
stet new my_app tool empty
cd my_app
stet add "$HUGEPOOL" local/hugepool
echo '  may use tasks' >> package.stet
```

The last line puts a grant, indented, below the package's entry in package.stet. The package needs it to give each pool an id from `tasks.Notify.new`, and starts no task.

Put this in src/main.stet, and run it with `stet run src/main.stet`. It fills a pool with two pages, lends one to a guest, and shrinks the pool to nothing.

```stet
import runs
import local/hugepool { Deed, HandlerError, Host, Page, Pool, Release }

// A real host would map and unmap memory here.
shared type Memory { allocated: Int = 0 }

Memory is Host {
  fn allocate(edit self) -> Page? {
    @allocated += 1
    Page(@allocated)
  }

  fn release(self, take deed: Deed) { Console.print("page {deed.page} went back to the host") }
}

// This fails on its first run, after it has released the page.
fn on_freed(edit release: Release) {
  is_retry = release.is_committed()
  release.commit()  // On a retry, this does nothing.
  if not is_retry { fail HandlerError { reason: "the balancer is down" } }
}

fn main() {
  var memory = Memory {}
  closed = with Host = edit memory {
    runs.keeping(() => {
      var pool = Pool.new()
      _ = pool.set_target(2, on_freed)
      lease = pool.acquire() else panic("the pool has two pages")
      _ = pool.set_target(0, on_freed)  // One page goes back now, and the busy one is marked.

      freed = pool.free(lease) catch _ { panic("this is the lease's first free") }
      if freed is :failed(failed) { Console.print("{failed.error}") }
      Console.print("{pool.retry().size} handlers failed again")
      pool.close()
    })
  }

  // Give back any free pages that the pool still had.
  for deed in take closed.free { memory.release(deed) }
}
```
This prints:

    page 1 went back to the host
    page 2 went back to the host
    the balancer is down
    0 handlers failed again

demo/main.stet is a longer program, with a balancer and a withdrawn mark.

## What every program has to do
1. **Keep the pool inside `runs.keeping` or `runs.scope`.** Provide `Host` and your handlers' ports outside that, from shared types. A scope has just one host, so see "Two hosts" if you have more.
2. **Wipe a page before you call `free`,** and not in a handler. A page that's free when the pool shrinks goes back with no handler, and a raise or `give_up` can give a guest a page whose handler failed.
3. **Make each handler safe to repeat,** since a retry runs all of it again. Only its `release.commit()` is sure to happen once. If `release.is_committed()` is true, leave the page's memory alone, since the host or another guest may have it by now.
4. **Close the pool, and give back its pages yourself,** as the example does. A page whose deed you drop is never given back.

## The calls
| Call | What it does |
|-|-|
| `Pool.new()` | Makes an empty pool. |
| `set_target(target, handler)` | Shrinks or grows the pool, and stores `handler` for each page that it marks. It returns how many pages were `released`, `marked`, `withdrawn` and `allocated`, and how many were `missing` because the host ran out. |
| `set_target(target, handler, :urgent)` | Does the same, but the marks that it makes are urgent. |
| `hurry()` | Makes every waiting ordinary mark urgent. Those marks move at once to any free pages, and their handlers run. It returns how many marks were `made_urgent`, how many pages were `released`, and the handlers' `failures`. |
| `acquire()` | Gives a free page to a guest, and returns a `Lease` whose `page` says which. It returns none if no page is free. |
| `free(lease)` | Takes the lease's page back, and runs its handler if it's surplus or an urgent mark moves to it. It returns `:kept`, `:released`, or `:failed` if the handler did. It fails with `NotInUse` if the lease has already been freed, or is another pool's. |
| `retry()` | Runs each failed handler once more, and returns those that failed again. You choose when to call it, and `retries_due()` says how many are due. |
| `give_up(pages)` | Drops every handler that's due for a retry for one of those pages. It returns how many handlers were `dropped`, and how many marks were `withdrawn`. If urgent marks took those pages, it also returns how many were `released`, and their handlers' `failures`. |
| `counts()`, `target()`, `surplus_pages()`, `urgent_waiting()`, `total_reduction`, `total_released` | Say how the pool stands. |
| `close()` | Withdraws the remaining marks, and hands you a `Deed` for each of the pool's pages. A program that could drop a pool without closing it doesn't compile. |

## Details and limits
### The target
After a raise that fell short, the target is what the pool got. If you ask for 10 and get 6, then asking for 8 is a raise, even if it's urgent, and may take two more pages from the host. So when you mean to shrink, start from `target()`.

### Handlers
A handler's only way to release its page is `release.commit()`, and the page stays surplus until then. If a handler succeeds without committing, the pool commits for it. You can pass a `Release` to your own functions, but not to a port's operation or into another scope, so give those its `page`.

A handler that fails is due for a retry. If it failed before its release, its page is *stalled*, which means that no guest has it but it's still surplus. If it failed after its release, the handler is *unfinished*, and the page has left the pool.

A panic in a handler ends the pool, and its marks are lost without being released or withdrawn. So run any part of a handler that might panic in `tasks.isolated`, and fail if it does.

### Leases
A lease is good until its first `free`, even one whose handler fails. Any later one is refused and changes nothing, whoever has the page by then, so it's safe to resend a free. You can copy, compare and store a lease, and send it to another task, but you can't make or alter one.

In the same way, a pool refuses every lease that it didn't give, whether the other pool is open or closed and whichever host it has. So a free that's resent after you've replaced its pool does no harm. That doesn't rest on chance, since no two pools of a program have the same id.

### Hosts and deeds
Your host's `release` method is given a `Deed`, whose `page` says which page it gets. Only a pool can make one, or call `Host.release`. So a host that builds on another has to hold it in a field, and call its methods.

For your own tests, `FakeHost.new(capacity)` provides `Host`. You can also call its `allocate` and `release` yourself, and its `lent` has the pages that it hasn't got back.

### Closing
Closing releases nothing. It drops the handlers that are due for a retry, and lists the pages of the `unfinished` ones. Pass each deed to the `release` method of the host that lent its page, since nothing stops you from giving it to another. Guests still have the `busy` pages, so keep each of those deeds until its guest is done, and remember that no pool is left to refuse an earlier guest's resent free.

### Tasks
One task owns a pool, and others can send it messages, as in tests/faults.tests. `free`, `hurry`, `retry` and `give_up` wait for their handlers, so give a handler's waits a time limit.

### Time and memory
A call takes constant time, on average, for each page that it handles. `give_up` also looks at every unfinished handler, so name many pages in one call.

The pool keeps nothing for a lease that has been freed. A shrink keeps one copy of what its handler captures, until the last of its pages is done with it. If you give a large table to many shrinks, wrap it in `Frozen.of` so that they share it.

## Ordinary or urgent?
A shrink is ordinary unless you pass `:urgent`, and so are the marks that it makes.

- **Choose an ordinary shrink when the memory can wait,** or new guests matter more. Its marks stay on their pages, so it ends only when those very pages are freed, which may take until nearly every guest has stopped. Other pages that are freed go to new guests.
- **Choose an urgent shrink when the host needs memory now.** Each unmarked page that's freed or given up takes a waiting urgent mark, with its handler, and the page that the mark left is busy again. So if it's the only one, a shrink by 4,096 pages needs just 4,096 to be freed, by any guests. A page with a mark of its own uses that one.
- **Hurry when an ordinary shrink is dragging.** That takes the pages which have been freed in the meantime, and makes the rest of the shrink urgent. Later shrinks are still ordinary.

**An urgent shrink leaves new guests without pages while any of its marks waits,** and so does a hurried one. `acquire` returns none until `urgent_waiting()` is 0 and a page then becomes free. To end that sooner, raise the target. While an urgent mark is waiting, a raise withdraws the waiting ordinary marks first, and then the urgent ones, beginning with the latest. Only then does it withdraw the marks of stalled pages.

Urgent marks move in the order in which they became urgent. So a handler may be given a page that its shrink didn't mark, and should go by `release.page` and not by an earlier `surplus_pages()`. That's true of any shrink that may be hurried. Once a handler has run, its mark never moves, and it's retried for the same page.

## Giving up on a handler
Some handlers never succeed, such as one that reports to a balancer which has been shut down. To give up on those that a retry names:

```stet
failures = pool.retry()
given_up = pool.give_up(failures.map(failed => failed.page))
```

Every handler that's due for one of those pages is dropped, and is neither run nor told. A page can have several, if the host has lent it again.

- **If the handler had released its page,** the release stands, and `close` no longer lists it as unfinished.
- **If it hadn't,** its mark is withdrawn. The page becomes free and the target goes up by one, while `total_reduction` stays as it was. To give the host that memory after all, lower the target again.
- **A page with no retry due is ignored,** and so is one that's named a second time. A mark whose handler hasn't run yet isn't given up.

**While an urgent mark is waiting, a page that's given up doesn't become free.** Its own mark is still withdrawn, and the target still goes up. But the urgent mark that has waited longest then moves to it and has its handler run, as if a guest had freed the page. If that handler fails, it's in the answer's `failures` and is due for a retry. It may be the same broken one, since a shrink's marks share a handler, and you can then give up on the page again. **Doing that again and again can undo the whole of an urgent shrink,** since each time withdraws another of its marks and releases nothing. So check `target()` afterward, and shrink again with a handler that works.

## A host in its own file
For your other files to use a host, its type, its `is Host` block and the methods in that block each need `pub`. Without it on a method, `with Host = …` works but `memory.release(deed)` doesn't compile. They also need a `pub` way to make one, since its fields are private.

```stet
import local/hugepool { Deed, Host, Page }

pub shared type Memory { allocated: Int = 0 }

pub fn Memory.new() -> Memory { Memory {} }

pub Memory is Host {
  pub fn allocate(edit self) -> Page? {
    @allocated += 1
    Page(@allocated)
  }

  pub fn release(self, take deed: Deed) { Console.print("page {deed.page} went back to the host") }
}
```

## Two hosts
Give each host its own `runs.keeping`, inside its `with`, and make its pool there. To run them at once, give each a task. They can all have the same handler function.

```stet
import runs
import tasks
import local/hugepool { Deed, Host, Page, Pool, Release }

shared type Node { number: Int, allocated: Int = 0 }

Node is Host {
  fn allocate(edit self) -> Page? {
    @allocated += 1
    Page(@allocated)
  }

  fn release(self, take deed: Deed) { Console.print("node {@number} got page {deed.page} back") }
}

fn on_freed(edit release: Release) { release.commit() }

// A real one would go on to take messages from its guests and the operator.
fn run_node(number: Int) {
  var node = Node { number }
  closed = with Host = edit node {
    runs.keeping(() => {
      var pool = Pool.new()
      _ = pool.set_target(1, on_freed)
      lease = pool.acquire() else panic("the pool has a page")
      _ = pool.set_target(0, on_freed)
      _ = pool.free(lease) catch _ { panic("this is the lease's first free") }
      pool.close()
    })
  }

  for deed in take closed.free { node.release(deed) }
}

fn main() { tasks.each_index(2, run_node) }
```
This prints:

    node 0 got page 1 back
    node 1 got page 1 back

Name the handler inside each scope, as this does. A program doesn't compile if it calls `set_target`, `free`, `hurry`, `retry` or `give_up` under a `with Host` that's inside the pool's scope, or gives a pool a handler that would commit under another host. The error is `provider-conflict`.

## What's proved and what's tested
It's proved, for a pool of any size, that:
- Free, busy and surplus pages add up to the pool's size.
- The pages that the pool counts as released never add up to more than the reduction that was asked for.
- A handler that's retried can't release its page a second time.
- A raise allocates only when no mark is left, and a mark that it withdrew isn't used when its page is freed.
- No guest loses its page while its lease is good, and no two good leases are for the same page.

It's only tested that, over a whole series of calls, the host gets back just the pages that the pool counted, and that no handler runs an extra time. Time and memory are only tested too. The proofs don't see inside your handlers or your host. They rely on a check, made after every run of a handler, that it hasn't tampered with its release.

`stet prove` checks the proofs, and `stet test --scripts` runs all of the tests. The rest of this section gives the full account.

### What's proved
For a pool of any size, after every call:
- Free, busy and surplus pages add up to the pool's size, and no page is in two of those states.
- The pool's count of released pages, plus those that are still surplus, never exceeds the sum of the reductions that were asked for.
- While an urgent mark is waiting, no page is free.
- Each surplus page has one unused mark, which can only release the page that it's on. A mark of either kind keeps the handler that it was made with, even if it moves. A handler whose page has been released has no mark, so it can't release again.
- A lease is good from the `acquire` that gave it until its first `free`, and no other call affects it. While it's good, its page is busy or marked, and no other good lease is for that page.
- Each lease that the pool has given has the id that the pool was made with, and a lease with any other id is refused.
- A handler is kept for just as long as it has a page that's surplus, or a retry that's due.

For each call:
- **`set_target`** takes no page from a guest, and runs no handler. The pages that leave the pool are the ones that the host got back, and new ones come from the host.
  - A shrink releases only free pages, and marks busy ones only for the rest of the reduction. The new marks have the urgency that was asked for, and earlier ones stay as they were.
  - A raise makes no marks. It allocates only when no mark is left, and falls short only if the host has run out.
  - A raise first withdraws the marks of stalled pages. But if an urgent mark is waiting, those go last, after the waiting ordinary marks and then the urgent ones, latest first.
- **`acquire`** leases a free page if there is one, and never one that's surplus or that a guest has. The lease differs from every one that the pool gave before.
- **`free`** fails just when the lease isn't good, and then names its page and changes nothing. Otherwise it ends only that lease, and takes back only that page.
  - It uses the page's own mark, or else the urgent one that has waited longest, whose old page is then busy again. No other mark moves or changes its place in the order.
  - It runs that mark's handler for this page, and reports any error. If there's no such mark, as after a withdrawal, it keeps the page.
  - The page leaves the pool, and is counted as released, just when the answer says so.
- **`hurry`** makes every waiting ordinary mark urgent, behind those that already were, and says how many. It moves as many of them as there are free pages for, and runs one handler for each. Handlers that had already failed stay due.
- **`retry`** runs as many handlers as were due, and returns the failures of those runs. These name the pages that still have a retry due, and say which have been released. It leaves free pages and guests' pages alone.
- **`give_up`** drops each handler that was due for a named page, withdraws the marks of those that hadn't released their pages, and says how many of each. Other pages' failed handlers stay due.
  - The target goes up by one for each withdrawal. The total reduction stays as it was, and no guest loses a page.
  - Each page whose mark is withdrawn becomes free, unless an urgent mark is waiting. Then the one that has waited longest moves to the page, and its handler runs.
- **`hurry` and `give_up`** return the failures of the handlers that they run, which are then due for a retry. They count each page that a mark moved to as released, unless its handler failed before committing.
- **`free`, `hurry` and `retry`** count a page as released just when its mark is committed. They never make or withdraw a mark, or change the target. Only a waiting mark can move, and that takes no page from a guest.
- **`commit`** gives its page to the host if that release hasn't been committed yet, and otherwise releases nothing.
- **`surplus_pages`** lists each surplus page once, and no other.
- **`close`** hands over one deed for each of the pool's pages, as busy if a guest has it and otherwise as free, and lists the page of each unfinished handler. It runs no handler, and doesn't call the host.

### What the compiler checks
The compiler checks that no mark is copied or dropped, so each ends as one release or is withdrawn. It checks that your code can't call `Host.release`, or make, alter or copy a deed, so each deed reaches the host at most once. It also checks that a pool's calls and its handlers' commits all use the one host that's around the pool's scope.

### Where the proofs stop
- They don't see inside your handlers or your host. They assume that the pool and its handlers are given the same `Host`. The compiler checks that because of scopes.stet, and no claim would notice if that stopped working, though test/wrong_host.sh would.
- They're about one pool. That no other has the same id is only tested, and rests on std's word that `tasks.Notify.new` never repeats one.
- They can't stop you from giving a closed pool's deed to a host that didn't lend its page. A handler that sets up a host of its own to catch a deed is a bug in your program too. By lending its page's number to a pool of its own, it could get a second deed for that page.
- They follow a handler's run from `Job.run` as far as `call_handler`. That this calls the job's stored handler, and passes on its error, is only tested. No claim says that `Job.run` is the only way to run a handler.
- They count committed marks, and not the calls that the host gets while a handler runs. Those agree because a mark can only end in `Mark.commit` or `Mark.withdraw`. No claim would notice if marks.stet added a third way, so review any code there that takes a `Mark` apart or changes a `Release`'s page.
- They say nothing about the pool after a panic.

### What's checked at run time
The pool panics if either of these is false:
- After each run of a handler, its release is still for the same page, and is still committed if it was before. `Release` gives a handler no way to break that, but the proofs about marks, `free`, `hurry`, `retry` and `give_up` depend on this check.
- The host never allocates a page that the pool already has.

### What's only tested
- Over a whole series of calls, the host gets back just the pages that the pool counts as released, once each.
- `free`, `hurry`, `retry` and `give_up` run no handler but those listed under "What's proved", and don't run one an extra time. That includes not running a handler as it's given up.
- `hurry` runs the handler of each mark that it moves once, and `retry` runs each failed handler once, rather than one twice and another not at all.
- An unfinished handler is the same one when it's retried.
- When there are too few urgent marks for the pages that are given up, they take those that were named first.

Those are tested against a plain model, with 5 pages and with 250. The first is also tested by simulation.

| File | What it tests |
|-|-|
| tests/model.tests | It compares the pool with that model, and repeats every earlier free after each step. |
| tests/faults.tests | It simulates guests and an operator that race while a balancer fails. Two of the simulations resend frees. |
| hugepool.tests, tests/leases.tests, tests/urgent.tests and tests/give_up.tests | They have examples of each call. |
| tests/other_pools.tests | It sends each of several pools the leases of all the others. |
| tests/two_hosts.tests | It runs two hosts at once. |
| tests/memory.tests | It checks that no call copies a handler for each page, and that freed leases take no memory. |
| test/full_size.stet, test/urgent_full_size.stet and test/give_up_full_size.stet | They take a million pages through each kind of shrink, and through giving up. They're the only checks of the time that calls take. |
| test/misuse.sh | It checks that a program doesn't compile if it drops a pool, copies, forges or redirects a release, makes or alters a lease or a deed, or gives the host a page by its number. |
| test/wrong_host.sh | It checks that a program which mixes two hosts doesn't compile. |
| test/as_user.sh | It follows this page in a new project. |

## Finding your way in the code
Start with hugepool.stet, which has the public types and lists the calls. The folder pool/ has a file for each of the pool's jobs, and the other files beside hugepool.stet have the types that a pool is built from. The tests share their pools and handlers through tests/helpers.stet, and the scripts share the rest through test/support/.
