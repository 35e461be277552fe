// Finds the region to ask about next at one end of an unknown, without looking through them all.

import ./ends { End }
import ./search { Region }

// Among the regions that hold an end, one that was asked about comes first, since it settles that
// end. One that mayn't be asked about comes last.
type Standing = asked | askable | off_limits

// Where a region stands in a queue. The fields are in order of precedence.
data Entry {
  // This is less for a region that reaches further out.
  depth: Int,
  standing: Standing,
  // The smallest goes first, so that the search dives for the one cell that would settle the end.
  size: i128,
  at: Size,
}

fn is_before(a: Entry, b: Entry) -> Bool {
  (a.depth, Int(a.standing), a.size, a.at) < (b.depth, Int(b.standing), b.size, b.at)
}

// Has an entry for each region that isn't excluded. When a region changes, its old entry stays
// until it comes to the front. The regions before first_askable mayn't be asked about.
pub type EndQueue { axis: Size, end: End, first_askable: Size, entries: Heap<Entry> }

pub fn EndQueue.new(regions: [Region], axis: Size, end: End, first_askable: Size) -> EndQueue {
  var queue = EndQueue { axis, end, first_askable, entries: Heap() }
  for at in 0..regions.size { queue.add(regions[at], at) }
  queue
}

// Returns none if the region is excluded.
fn EndQueue.entry_of(self, region: Region, at: Size) -> Entry? {
  if region.verdict is :excluded(_) { return none }

  span = region.box[@axis]
  Entry {
    depth: if @end is :low { span.start } else { -span.end },
    standing: if region.answer is not none {
      :asked
    } else if at >= @first_askable {
      :askable
    } else {
      :off_limits
    },
    size: region.box.sum(side => i128(side.end - side.start)),
    at,
  }
}

// Takes account of a region that's new at that position, or has changed.
pub fn EndQueue.add(edit self, region: Region, at: Size) {
  if @entry_of(region, at) is some(entry) { @entries.push(entry, is_before) }
}

// Returns the position of the region to ask about, or none if the end has nothing to ask about.
pub fn EndQueue.next(edit self, regions: [Region]) -> Size? {
  while @entries.peek() is some(front) {
    if front == @entry_of(regions[front.at], front.at) {
      return if front.standing is :askable { front.at } else { none }
    }

    @entries.pop(is_before)
  }

  none
}
