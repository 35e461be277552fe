// Finds the region to ask about next at one end of an unknown, without looking through them all.

import ./ends { End, is_askable }
import ./regions { Region }

// One end of the unknown at that position. The regions before first_askable mayn't be asked about.
pub data Aim { axis: Size, end: End, first_askable: Size }

// Among the regions that hold an end, one that was asked about comes first, since it settles that
// end. One that mayn't be asked about comes last.
type Standing = asked | askable | off_limits

// Where a region stands in a queue. The fields are in order of precedence.
data Entry {
  // This is less for a region that reaches further out.
  depth: Int,
  standing: Standing,
  // The smallest goes first, so that the search dives for the one cell that would settle the end.
  size: i128,
  at: Size,
}

fn is_before(a: Entry, b: Entry) -> Bool {
  (a.depth, Int(a.standing), a.size, a.at) < (b.depth, Int(b.standing), b.size, b.at)
}

// Returns none if the region is excluded.
fn entry_of(region: Region, at: Size, aim: Aim) -> Entry? {
  proved require aim.axis < region.box.size

  if region.verdict is :excluded(_) { return none }

  span = region.box[aim.axis]
  Entry {
    depth: if aim.end is :low { span.start } else { -span.end },
    standing: if region.answer is not none {
      :asked
    } else if at >= aim.first_askable {
      :askable
    } else {
      :off_limits
    },
    size: region.box.sum(side => i128(side.end - side.start)),
    at,
  }
}

// When a region changes, its old entry stays until it comes to the front.
pub type EndQueue { pub readonly aim: Aim, entries: Heap<Entry> }
  claim is_heap(@entries.items(), is_before)

// Whether the queue has the region at that position as it now is, unless it's excluded.
pub spec fn EndQueue.knows(self, region: Region, at: Size) -> Bool {
  @aim.axis < region.box.size
    and if entry_of(region, at, @aim) is some(entry) { @entries.items().has(entry) }
}

pub spec fn EndQueue.is_within(self, size: Int) -> Bool {
  every entry in @entries.items() { entry.at < size }
}

pub spec fn EndQueue.is_up_to_date(self, regions: [Region]) -> Bool {
  @is_within(regions.size) and every at, region in regions { @knows(region, at) }
}

pub fn EndQueue.new(regions: [Region], aim: Aim) -> EndQueue {
  proved require every region in regions { aim.axis < region.box.size }
  claim result.aim == aim and result.is_up_to_date(regions)

  var queue = EndQueue { aim, entries: Heap() }
  for at, region in regions { queue.add(region, at) }

  queue
}

// Takes account of a region that's new at that position, or has changed.
pub fn EndQueue.add(edit self, region: Region, at: Size) {
  proved require @aim.axis < region.box.size
  claim @aim == old @aim and @knows(region, at)
  claim every entry in (old @entries).items() { @entries.items().has(entry) }
  claim every entry in @entries.items() { entry.at == at or (old @entries).items().has(entry) }

  if entry_of(region, at, @aim) is some(entry) { @entries.push(entry, is_before) }
}

// Returns the position of the region to ask about, or none if the end has nothing to ask about.
pub fn EndQueue.next(edit self, regions: [Region]) -> Size? {
  proved require @is_up_to_date(regions)
  claim @aim == old @aim and @is_up_to_date(regions)
  claim if result is some(at) { at < regions.size }
  claim if result is some(at) {
    is_askable(at, regions, @aim.axis, @aim.end, @aim.first_askable)
  } else {
    every at in 0..regions.size {
      not is_askable(at, regions, @aim.axis, @aim.end, @aim.first_askable)
    }
  }

  while @entries.peek() is some(front) {
    decreases @entries.size
    invariant @is_up_to_date(regions) and is_heap(@entries.items(), is_before)

    if front == entry_of(regions[front.at], front.at, @aim) {
      // Every region that isn't excluded has an entry, so this one holds the end.
      prove is_minimum(front, @entries.items(), is_before)
      return if front.standing is :askable { front.at } else { none }
    }

    @entries.pop(is_before)
  }

  none
}
