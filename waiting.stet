// The marks that are waiting, which are those whose pages guests still have.

import ./handlers { HandlerId }
import ./hugepool { Page, Urgency }
import ./job_maps { add_job, has_job }
import ./line { Line }
import ./marks { Job }

internal type Waiting {
  internal readonly ordinary: Map<Page, Job>,
  internal readonly urgent: Map<Page, Job>,
  internal readonly line: Line,  // The urgent marks' pages, in the order that those became urgent.
}
  claim every page, job in @ordinary { job.can_release(page) and not @urgent.has(page) }
  claim every page, job in @urgent { job.can_release(page) }
  claim every page: Page { @line.has(page) == @urgent.has(page) }

internal fn Waiting.new() -> Waiting {
  Waiting { ordinary: Map(), urgent: Map(), line: Line.new() }
}

internal fn Waiting.size(self) -> Int { @ordinary.size + @urgent.size }

internal fn Waiting.has(self, page: Page) -> Bool { @ordinary.has(page) or @urgent.has(page) }

internal fn Waiting.pages(self) -> List<Page> { @ordinary.keys() + @urgent.keys() }

internal fn Waiting.add(edit self, page: Page, take job: Job, urgency: Urgency) {
  proved require job.can_release(page) and not @has(page)
  claim every other: Page { @has(other) == ((old self).has(other) or other == page) }
  claim @line.extends(old @line)

  match urgency {
    :ordinary => add_job(edit @ordinary, page, job)
    :urgent => {
      add_job(edit @urgent, page, job)
      @line.join(page)
    }
  }
}

internal fn Waiting.remove(edit self, page: Page) -> Job {
  claim result.can_release(page) and (old self).handler_id(page) == result.handler_id
  claim every other: Page { @has(other) == ((old self).has(other) and other != page) }
  claim @size() == (old self).size() - 1 and @is_part_of(old self)
  claim if (old @ordinary).has(page) { has_job(old @ordinary, page, result) }
  claim every id: HandlerId {
    @jobs_with(id) == (old self).jobs_with(id) - if id == result.handler_id { 1 } else { 0 }
  }

  if @ordinary.swap_remove(page) is some(job) { return job }
  @line.leave(page)
  @urgent.swap_remove(page) else panic("a page in the line has an urgent mark")
}

internal fn Waiting.last_ordinary(self) -> Page { @ordinary.key_at(@ordinary.size - 1) }

// Ordinary marks are withdrawn first, and then those that became urgent last.
internal fn Waiting.next_to_withdraw(self) -> Page {
  if @ordinary.is_empty() { @line.last() else panic("a mark is waiting") } else { @last_ordinary() }
}

internal fn Waiting.drop_empty(take self) {
  Waiting { ordinary, urgent, .. } = take self
  ordinary.drop_empty()
  urgent.drop_empty()
}

internal spec fn Waiting.handler_id(self, page: Page) -> HandlerId? {
  @ordinary.get(page)?.handler_id else @urgent.get(page)?.handler_id
}

// Each of these marks was waiting then, with the same page, handler, urgency and turn.
internal spec fn Waiting.is_part_of(self, earlier: Waiting) -> Bool {
  (every page, job in @ordinary { has_job(earlier.ordinary, page, job) })
    and (every page, job in @urgent { has_job(earlier.urgent, page, job) })
    and @line.is_part_of(earlier.line)
}

// The number of these marks that have this handler.
internal spec fn Waiting.jobs_with(self, id: HandlerId) -> Int {
  @ordinary.count((_, job) => job.handler_id == id)
    + @urgent.count((_, job) => job.handler_id == id)
}
