# Notes

## What must always hold
1. The pages released never add up to more than the reduction that was asked for.
2. A handler that fails and is retried never releases its page twice.
3. Free, busy and surplus pages always add up to the pool's size.
4. A withdrawn mark's handler does nothing when the page is freed.
5. Raising the target withdraws the outstanding marks before it allocates any page.
6. No page is taken from a guest, or given to two guests at once.
7. No mark is forgotten. Each ends as a release or is withdrawn.
8. A free only ever takes back the page of the guest that holds that lease, and only once.
9. The host gets a page back at most once for each time that it lent it, whatever a handler does with what it's given.
10. While an urgent mark is waiting, the pool has no free page.
11. Moving a mark never makes or loses one, changes its handler or the target, or takes a page from a guest.
12. A handler that was given up never runs again for that release, and every other failed handler stays due.
13. Giving up never takes a page from a guest, or ends a lease.
14. A pool accepts only the leases that it gave, each once.
15. Sharing a handler between pools never sends a page to a host that didn't lend it.

A mark is *waiting* while a guest still has its page. Rules 1 to 9 hold for ordinary and urgent marks alike.

## Other rules
- The target is the number of free and busy pages. If the host runs out during a raise, the target stays at what the pool got, so a later call with a larger number is a raise. That includes asking for 8, urgently or not, after asking for 10 and getting 6.
- The pool chooses which busy pages to mark, and promises no order.
- An ordinary mark stays on its page, even if an unmarked page is freed sooner. Unless an urgent mark takes it, that page stays in the pool as a free one.
- A waiting urgent mark moves, with its handler, to the next unmarked page that's freed or given up, and the page that it left is busy again. A freed page that has a mark of its own uses that one. A mark whose handler has run never moves.
- Marks move in the order in which they became urgent. Among those that did so in one call, the pool chooses.
- An urgent shrink makes only its own marks urgent. Hurrying makes every waiting ordinary mark urgent, and moves those marks at once to any free pages. It runs no handler that had already failed, and doesn't make later shrinks urgent.
- A hurry counts a page as released if the host got it, even if its handler then failed. It doesn't count one whose handler failed first.
- While an urgent mark is waiting, a raise withdraws only waiting marks: first the ordinary ones, and then the urgent ones, beginning with those that became urgent last.
- Once no urgent mark is waiting, even partway through a call, a raise first withdraws the marks of pages that were freed but whose handlers failed before releasing them. Those pages become free, and their handlers are neither retried nor told.
- A release can't be withdrawn. A handler that failed after its release is still retried after a raise.
- Giving up on a page drops every handler that's due for a retry for it, and neither runs nor tells them. If one had released the page, the release stands, and closing doesn't list it. If one hadn't, its mark is withdrawn, the page becomes free unless an urgent mark takes it, and the target goes up by one. The total reduction stays as it was.
- A page that's given up while an urgent mark is waiting takes the one that has waited longest, whose handler runs in that call. So giving up again and again on a broken handler can undo the whole of its urgent shrink.
- Giving up ignores a page with no retry due, and one that's named a second time. It leaves a mark whose handler hasn't run yet, and a handler that first fails during that call.
- If a call gives up more pages than there are urgent marks waiting, those marks take the ones that were named first.
- Free pages that go back at once have no handler.
- Closing a pool withdraws its marks, releases nothing, and hands the pages to the caller. It drops the handlers that are waiting for a retry, and lists the pages that those had already released.
- A panic in a handler is a bug in the user's program, and ends the pool. Its marks are lost, without being released or withdrawn.
- Giving a closed pool's pages to a host that didn't lend them is a bug in the user's program too, and so is a handler that sets up a host of its own to catch a deed.
