// A priority queue that takes constant time, because it only tells priorities apart by their top
// four bits. Among near ties the newest comes first, which keeps the work in one part of the grid.

pub type Agenda<T: Owned> { buckets: List<List<T>>, top: Int = 0 }

pub fn Agenda.new() -> Agenda<T> { Agenda { buckets: List.filled_by(512, _ => List<T>()) } }

pub fn Agenda.push(edit self, take item: T, priority: Int) {
  require priority >= 0

  dropped_bits = max(u64(priority).bit_width() - 4, 0)
  bucket = 8 * dropped_bits + (priority >> dropped_bits)
  @buckets[bucket].push(item)
  @top = max(@top, bucket)
}

pub fn Agenda.pop(edit self) -> T? {
  while @top > 0 and @buckets[@top].is_empty() {
    @buckets[@top] = []  // This frees its memory.
    @top -= 1
  }

  @buckets[@top].pop()
}
