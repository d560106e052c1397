// Why a search of the mirrors finds a key's place among the bounds.

part of bounds

proof fn bounds_are_sorted(bounds: Bounds, i: Int, j: Int) {
  require bounds.are_in_order(), 0 <= i < j < bounds.count()
  decreases j
  claim bounds.key(i).less(bounds.key(j))

  if i < j - 1 { bounds_are_sorted(bounds, i, j - 1) }
}

proof fn nothing_is_after_the_last(text: [u8]) {
  require text.size == window.width
  claim not Mirror.last().text().less(text)
}

proof fn mirrors_are_in_order(bounds: Bounds) {
  require bounds.are_in_order()
  claim is_rising(bounds.mirrors)

  prove every j in 0..bounds.mirrors.size {
    every i in 0..j { not bounds.mirrors[j].text().less(bounds.mirrors[i].text()) }
  } by {
    nothing_is_after_the_last(bounds.mirrors[i].text())
    if j < bounds.count() {
      bounds_are_sorted(bounds, i, j)
      order.padding_keeps_order(bounds.key(j), bounds.key(i), window.width)
    }
  }
}

// The mirrors decide, unless the last one that's passed ties with the key's.
proof fn mirrors_lead_near(bounds: Bounds, key: [u8], sought: Mirror, found: Int) {
  require bounds.are_in_order(), is_searchable(key), sought.text() == window.start_of(key)
  require 0 <= found <= bounds.mirrors.size, is_between(bounds.mirrors, sought, found, found)
  claim found <= bounds.count() and (found == bounds.count() or key.less(bounds.key(found)))
  claim if found > 0 and key.less(bounds.key(found - 1)) {
    sought.text() == bounds.mirrors[found - 1].text() and not sought.text().has(0)
  }

  less_past(
    sought.text(),
    Mirror.last().text(),
    order.shared_size(sought.text(), Mirror.last().text()),
  )
  prove sought.text()[0] < 0xff or sought.text()[1] < 0xff
  prove sought.text().less(Mirror.last().text())
  if found < bounds.count() {
    prove sought.text().less(bounds.mirrors[found].text())
    order.padding_keeps_order(key, bounds.key(found), window.width)
  }

  if found > 0 {
    prove not sought.text().less(bounds.mirrors[found - 1].text())
    order.padding_keeps_order(key, bounds.key(found - 1), window.width)
    order.padding_keeps_order(bounds.key(found - 1), key, window.width)
    if sought.text() == bounds.mirrors[found - 1].text()
        and key.size < min(window.width, bounds.key(found - 1).size) {
      prove sought.text()[key.size] == bounds.key(found - 1)[key.size]
    }
  }
}
