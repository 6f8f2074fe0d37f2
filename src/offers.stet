// The queue from which a basket picks the next packs to add or remove.
import ./order { Packs }

// Offers whose values are this close are taken in any order.
const near_tie = 0.05

// Some packs of a part, and the availability that they're worth for each unit of their cost.
pub data Offer { part: Size, packs: Packs, value: F64 }

fn is_better(a: Offer, b: Offer) -> Bool { (a.value, b.part) > (b.value, a.part) }

// The latest offer for each part, best first. The heap keeps earlier ones until they come up.
pub type Offers {
  heap: Heap<Offer> = Heap(),
  latest: Map<Size, Offer> = Map(),
  stale: List<Size> = [],          // the parts whose offers to add may have got better
  doubts: Map<Size, Int> = Map(),  // how often each part's offer has been doubted
}

pub fn Offers.new() -> Offers { Offers {} }

pub fn Offers.put(edit self, offer: Offer) {
  @latest[offer.part] = offer
  @heap.push(offer, is_better)
}

// Makes a part's offer stale, once in so many calls.
pub fn Offers.doubt(edit self, part: Size, once_in: Int) {
  edit doubts = @doubts.get_or_insert(part, 0)
  doubts += 1
  if doubts % once_in == 0 { @stale.push(part) }
}

// The parts to value again. A purchase can make any part worth buying that wasn't before, so once
// the offers have run out, that's all of them.
pub fn Offers.take_stale(edit self, part_count: Size) -> List<Size> {
  stale = replace(edit @stale, [])
  if @best() is none { List.filled_by(part_count, part => Size(part)) } else { stale }
}

fn Offers.best(edit self) -> Offer? {
  while @heap.peek() is some(offer) and @latest.get(offer.part) != offer { @heap.pop(is_better) }
  @heap.peek()
}

// Removes the best offer, and returns its part.
pub fn Offers.next_part(edit self) -> Size? {
  offer = try @best()
  _ = @latest.swap_remove(offer.part)
  offer.part
}

// A near tie counts. Otherwise each purchase would have all its look-alikes valued again.
pub fn Offers.would_lead(edit self, offer: Offer) -> Bool {
  not (@best() is some(best) and best.value > offer.value + offer.value.abs() * near_tie)
}
