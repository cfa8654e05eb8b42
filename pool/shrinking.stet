// A shrink releases free pages, and then marks busy ones for the rest of the reduction.

part of hugepool

fn Pool.shrink_by(edit self, count: Size, handler: Handler, urgency: Urgency) -> Resize {
  released = min(count, @free_pages.size)
  for done in 0..released {
    invariant @free_pages.size == old @free_pages.size - done
    invariant every page: Page {
      @free_pages.has(page) == ((old @free_pages).has(page) and not host_got(page))
    }

    invariant every page: Page { (old @free_pages).has(page) or not host_got(page) }

    @release_free_page()
  }

  if count > released { @mark_busy_pages(count - released, handler, urgency) }
  Resize { released, marked: count - released }
}

fn Pool.release_free_page(edit self) {
  Host.release(Deed.new(@take_free_page()))
  @total_reduction += 1
  @total_released += 1
}

fn Pool.mark_busy_pages(edit self, count: Size, handler: Handler, urgency: Urgency) {
  proved require @free_pages.is_empty()

  handler_id = @handlers.add(handler, job_count: count)
  for done in 0..count {
    invariant @keeps_pages_of(old self) and @marks_only_with(handler, urgency, old self)
    invariant @waiting.line.extends(old @waiting.line)
    invariant @busy_pages.size == old @busy_pages.size - done
    invariant every page in @busy_pages { (old @busy_pages).has(page) }
    invariant every id: HandlerId {
      @handlers.job_count(id) == @jobs_with(id) + if id == handler_id { count - done } else { 0 }
    }

    page = remove_last(edit @busy_pages)
    @waiting.add(page, Job.new(page, handler_id), urgency)
    @total_reduction += 1
  }
}
