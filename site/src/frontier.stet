// The tiles of the terrain that a search has yet to spread from.

// A tile is in the heap once for each time that it was added, and only its cheapest entry counts.
pub type Frontier { heap: Heap<(F64, Int)>, pub readonly is_waiting: List<Bool> }
  claim every tile, is_waiting in @is_waiting {
    not is_waiting or @heap.items().count(entry => entry.1 == tile) > 0
  }

pub fn Frontier.new(size: Int) -> Frontier {
  claim result.is_waiting.size == size

  Frontier { heap: Heap(), is_waiting: List.filled(size, false) }
}

pub fn Frontier.add(edit self, tile: Int, cost: F64) {
  claim 0 <= tile < @is_waiting.size and @is_waiting == (old @is_waiting).with_item_at(tile, true)

  @heap.push((cost, tile), is_cheaper)
  @is_waiting[tile] = true
}

pub fn Frontier.take_cheapest(edit self) -> Int? {
  claim if result is some(tile) {
    0 <= tile < @is_waiting.size and @is_waiting == (old @is_waiting).with_item_at(tile, false)
  } else {
    every is_waiting in old @is_waiting { not is_waiting }
  }

  while @heap.pop(is_cheaper) is some((_, tile)) {
    if not @is_waiting[tile] { continue }
    @is_waiting[tile] = false
    return tile
  }

  none
}

fn is_cheaper(a: (F64, Int), b: (F64, Int)) -> Bool { a.0 < b.0 }
