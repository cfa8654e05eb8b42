# Notes
README.md explains the words that these rules use.

## What must always hold
These hold for ordinary and urgent marks alike.

1. The pages released never add up to more than the reduction that was asked for.
2. The host gets a page back at most once for each time that it lent it, whatever a handler does with what it's given. So a handler that fails and is retried never releases its page twice.
3. Free, busy and surplus pages always add up to the pool's size.
4. A withdrawn mark's handler does nothing when the page is freed.
5. Raising the target withdraws the outstanding marks before it allocates any page.
6. No page is taken from a guest, or given to two guests at once. Only a free ends a lease.
7. A pool accepts only the leases that it gave, each once, and takes back only that lease's page.
8. No mark is forgotten. Each ends as a release or is withdrawn.
9. Moving a mark never makes or loses one, or changes its handler or the target.
10. While an urgent mark is waiting, the pool has no free page.
11. A handler that was given up never runs again for that release, and every other failed handler stays due.
12. Sharing a handler between pools never sends a page to a host that didn't lend it.

## Other rules
- The pool chooses which busy pages to mark, and promises no order. It also chooses the order of marks that became urgent in the same call.
- When a raise withdraws the mark of a page whose handler failed before releasing it, the page becomes free, and the handler is neither retried nor told.
- A release can't be withdrawn. A handler that failed after its release is still retried after a raise.
