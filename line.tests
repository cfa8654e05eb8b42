type Number = Int where 0 <= it < 8

// Each page joins the line if it isn't there, and otherwise leaves it.
test "a line agrees with a list" (numbers: List<Number>) {
  var line = Line.new(), list = List<Page>()
  for number in numbers {
    page = Page(number)
    if list.find(page) is some(at) {
      line.leave(page)
      _ = list.remove(at)
    } else {
      line.join(page)
      list.push(page)
    }

    expect line.first() == list.first() and line.last() == list.last()
    expect line.turns.size == list.size and line.pages.size == list.size
  }
}
