// The handlers that a pool's jobs have yet to run. Copying a handler copies all that it has
// captured, so the jobs of one shrink share a single copy, which is dropped with the last of them.

import ./hugepool { Handler }

internal type HandlerId = distinct Int

internal type Handlers { entries: Map<HandlerId, Entry> = Map(), next_id: Int = 0 }
  claim every id, entry in @entries { Int(id) < @next_id and entry.job_count > 0 }

type Entry { handler: Handler, job_count: Int }

internal fn Handlers.new() -> Handlers { Handlers {} }

// Keeps a handler until `end_job` has been called that many times.
internal fn Handlers.add(edit self, take handler: Handler, job_count: Size) -> HandlerId {
  require job_count > 0

  id = HandlerId(@next_id)
  @next_id += 1
  @entries[id] = Entry { handler, job_count }
  id
}

internal fn Handlers.get(self, id: HandlerId) -> read Handler {
  claim @holds(id, result)

  @entries[id].handler
}

internal fn Handlers.end_job(edit self, id: HandlerId) {
  @entries[id].job_count -= 1
  if @entries[id].job_count == 0 { @entries.swap_remove(id) }
}

internal spec fn Handlers.job_count(self, id: HandlerId) -> Int {
  if @entries.has(id) { @entries[id].job_count } else { 0 }
}

// Whether that very handler is kept under this id.
internal spec fn Handlers.holds(self, id: HandlerId, handler: Handler) -> Bool {
  @entries.has(id) and identical(@entries[id].handler, handler)
}

// Each id that had been given out by then has the same handler, if it still has one.
internal spec fn Handlers.replaces_none_of(self, earlier: Handlers) -> Bool {
  @next_id >= earlier.next_id and every id, entry in @entries {
    Int(id) >= earlier.next_id or earlier.holds(id, entry.handler)
  }
}
