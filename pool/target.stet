// Setting the target, which is either a shrink (shrinking.stet) or a raise (raising.stet).

part of hugepool

// Lowering the target releases free pages, and then marks busy ones as surplus, storing `handler`
// with each. Raising it withdraws marks, whose handlers then never run, and only then allocates new
// pages. If the host runs out, the target stops at what the pool could get. `urgency` only applies
// to the marks that this call makes.
pub fn Pool.set_target(
  edit self,
  target: Size,
  handler: Handler,
  urgency: Urgency = :ordinary,
) -> Resize uses Host {
  spec lowered_by = max((old self).target() - target, 0)
  spec raised_by = max(target - (old self).target(), 0)

  claim @target() == target - result.missing
  claim if result.missing > 0 { Host.allocate returned none }
  claim @total_reduction == old @total_reduction + lowered_by
  claim result.released == min(lowered_by, old @free_pages.size)
  claim result.released + result.marked == lowered_by
  claim result.withdrawn == min(raised_by, (old self).surplus())
  claim result.withdrawn + result.allocated + result.missing == raised_by
  claim @surplus() == (old self).surplus() + result.marked - result.withdrawn
  claim @total_released == old @total_released + result.released
  claim Host.release.calls.size == result.released

  // No guest loses a page.
  claim before Host.release(deed) { (old @free_pages).has(deed.page) }
  claim every page: Page { @is_in_use(page) == (old self).is_in_use(page) }

  // The pages that leave are the ones that the host got back, and those that come are from the
  // host.
  claim every page: Page {
    @has(page)
      == (((old self).has(page) and not host_got(page)) or Host.allocate returned some(page))
  }

  // The pages that it marks get this handler and urgency, and the other surplus ones keep theirs.
  claim @marks_only_with(handler, urgency, old self)
  claim @waiting.line.keeps_order_of(old @waiting.line)

  // Marks don't move, since it only makes them in a shrink and only withdraws them in a raise.
  claim if lowered_by == 0 { Job.new never called }
  claim Job.withdraw.calls.size == result.withdrawn

  // Marks are withdrawn in their order, and a handler that has released its page stays due.
  claim if lowered_by == 0 { @withdrew_in_order(result.withdrawn, old self) }
  claim if lowered_by > 0 { identical(@stalled, old @stalled) }
  claim identical(@unfinished, old @unfinished)

  claim never uses Host.allocate except [Pool.allocate_page]
  claim Job.run never called

  if target < @target() {
    @shrink_by(@target() - target, handler, urgency)
  } else {
    @raise_by(target - @target())
  }
}
