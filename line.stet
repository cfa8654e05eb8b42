// A line of pages, which they join at the back and may leave from anywhere. A Map won't do, since
// it loses its order when a key is removed.

import ./hugepool { Page }

// Each page has a numbered turn. One that leaves makes a gap in the numbers, which takes no memory
// and is stepped over once, so each call takes constant time on average.
internal type Line {
  turns: Map<Page, Int> = Map(),
  pages: Map<Int, Page> = Map(),
  start: Int = 0,
  end: Int = 0,
}
  claim every page, turn in @turns { @start <= turn < @end and @pages.get(turn) == page }
  claim every turn, page in @pages { @turns.get(page) == turn }
  claim @start == @end or (@pages.has(@start) and @pages.has(@end - 1))

internal fn Line.new() -> Line { Line {} }

internal fn Line.first(self) -> Page? {
  claim if result is some(first) { @has(first) }
  claim every page: Page {
    if @has(page) {
      result is some(first) and (page == first or @is_ahead(first, page))
    }
  }

  @pages.get(@start)
}

internal fn Line.last(self) -> Page? {
  claim if result is some(last) { @has(last) }
  claim every page: Page {
    if @has(page) {
      result is some(last) and (page == last or @is_ahead(page, last))
    }
  }

  @pages.get(@end - 1)
}

internal fn Line.join(edit self, page: Page) {
  proved require not @has(page)
  claim every other: Page { @has(other) == ((old self).has(other) or other == page) }
  claim @extends(old self)

  @turns[page] = @end
  @pages[@end] = page
  @end += 1
}

internal fn Line.leave(edit self, page: Page) {
  claim every other: Page { @has(other) == ((old self).has(other) and other != page) }
  claim @is_part_of(old self)
  claim if (old @turns).get(page) == old @end - 1 { @is_front_of(old self) }

  turn = @turns.swap_remove(page) else panic("the page is in the line")
  @pages.swap_remove(turn)
  while @start < @end and not @pages.has(@end - 1) { @end -= 1 }
  while @start < @end and not @pages.has(@start) { @start += 1 }
}

internal spec fn Line.has(self, page: Page) -> Bool { @turns.has(page) }

internal spec fn Line.is_ahead(self, one: Page, other: Page) -> Bool {
  @has(one) and @has(other) and @turns[one] < @turns[other]
}

// The pages that were in the line then have kept their turns, and any new ones are behind them.
internal spec fn Line.keeps_order_of(self, earlier: Line) -> Bool {
  every page, turn in @turns {
    if earlier.has(page) { turn == earlier.turns[page] } else { turn >= earlier.end }
  }
}

// Pages have only joined since then.
internal spec fn Line.extends(self, earlier: Line) -> Bool {
  @keeps_order_of(earlier) and @end >= earlier.end and every page, _ in earlier.turns { @has(page) }
}

// Pages have only left since then, and the rest have kept their turns.
internal spec fn Line.is_part_of(self, earlier: Line) -> Bool {
  @end <= earlier.end and every page, turn in @turns { earlier.turns.get(page) == turn }
}

// The pages that have left since then were behind all of those that are still here.
internal spec fn Line.is_front_of(self, earlier: Line) -> Bool {
  every page, turn in earlier.turns { @has(page) or turn >= @end }
}
