// The parts of a buffer where waste happened, as a list of ranges and as a small picture.
import ./cell { Cell }
import ./ledger { PageBits, Patch, page_size }
import ./memory { Extent, RegionSize }
import ./unread

// `wasted` counts a byte each time that it was wasted. `pages` counts from the buffer's start.
pub type Footprint {
  size: RegionSize,
  pub readonly wasted: Int = 0,
  pages: Map<Int, PageBits> = Map(),
}

// A footprint for each buffer that has one, by the index of its region.
pub type Footprints = Map<Size, Footprint>

// Merges the patches of the pairs that `group` gives the same key, and skips those it gives none.
// Those of the unread bytes in `cells` are included.
pub fn gather<K: Key + Copy>(
  extents: [Extent],
  patches: [Patch],
  cells: [Cell],
  group: fn(ledger.Pair) -> K?,
) -> Map<K, Footprints> {
  var groups = Map<K, Footprints>()
  for patch in patches {
    if group(patch.pair) is some(key) {
      add_patch(edit groups.get_or_insert(key, Map()), extents, patch)
    }
  }

  unread.each_patch(cells, patch => {
    if group(patch.pair) is some(key) {
      add_patch(edit groups.get_or_insert(key, Map()), extents, patch)
    }
  })

  groups
}

fn add_patch(edit footprints: Footprints, extents: [Extent], patch: Patch) {
  position = Int(patch.page) * page_size
  region = extents.partition_point(extent => extent.start <= position) - 1
  extent = extents[region]
  edit footprint = footprints.get_or_insert(region, Footprint { size: extent.size })
  footprint.add((position - extent.start) / page_size, patch)
}

fn Footprint.add(edit self, page: Int, patch: Patch) {
  @wasted += patch.bytes
  edit bits = @pages.get_or_insert(page, [0; page_size / 64])
  for i, word in patch.affected { bits[i] |= word }
}

// Passes the start and end of each longest run of affected bytes, in order.
fn Footprint.each_run(self, visit: fn(Int, Int)) {
  var start = 0, end = 0
  for page in @pages.keys().sorted() {
    for i, word in @pages[page] {
      var rest = word
      while rest != 0 {
        skipped = rest.trailing_zeros()
        at = page * page_size + i * 64 + skipped
        if at != end {
          if start < end { visit(start, end) }
          start = at
        }

        end = at + (~(rest >> skipped)).trailing_zeros()
        rest &= rest +% (u64(1) << skipped)  // The carry clears the lowest run of ones.
      }
    }
  }

  if start < end { visit(start, end) }
}

const max_columns = 32

// Draws the buffer from left to right. A column is # if all its bytes are affected, + if some are,
// and . if none is.
pub fn Footprint.picture(self) -> Text {
  columns = min(@size, max_columns)
  edges = List.filled_by(columns + 1, column => (column * @size).ceil_div(columns))
  var affected = List.filled(columns, 0), column = 0
  @each_run((start, end) => {
    var at = start
    while at < end {
      while edges[column + 1] <= at { column += 1 }
      stop = min(end, edges[column + 1])
      affected[column] += stop - at
      at = stop
    }
  })

  var marks = ""
  for i, count in affected {
    marks.push(if count == 0 { '.' } else if count < edges[i + 1] - edges[i] { '+' } else { '#' })
  }

  marks
}

// `count` runs of one length, which start `stride` bytes apart, like a field in a list of records.
data Stripe { start: Int, length: Int, stride: Int = 0, count: Int = 1 }

// Passes all the runs in order, with three or more evenly spaced ones joined in one stripe.
fn Footprint.each_stripe(self, visit: fn(Stripe)) {
  var pending: Stripe? = none
  @each_run((start, end) => {
    run = Stripe { start, length: end - start }
    pending = if pending is some(stripe) { extend(stripe, run, visit) } else { run }
  })

  if pending is some(stripe) { finish(stripe, visit) }
}

// Returns the stripe that ends with `run`, and passes on the runs that can't be part of it.
fn extend(stripe: Stripe, run: Stripe, visit: fn(Stripe)) -> Stripe {
  last = stripe.start + stripe.stride * (stripe.count - 1)
  if run.length == stripe.length {
    if run.start - last == stripe.stride { return Stripe { ..stripe, count: stripe.count + 1 } }

    // Any two runs are evenly spaced, so the second may really begin a longer stripe.
    if stripe.count == 2 { visit(Stripe { start: stripe.start, length: stripe.length }) }
    if stripe.count <= 2 {
      return Stripe { ..run, start: last, stride: run.start - last, count: 2 }
    }
  }

  finish(stripe, visit)
  run
}

fn finish(stripe: Stripe, visit: fn(Stripe)) {
  if stripe.count != 2 { return visit(stripe) }
  visit(Stripe { start: stripe.start, length: stripe.length })
  visit(Stripe { start: stripe.start + stripe.stride, length: stripe.length })
}

fn Stripe.text(self) -> Text {
  first = if @length == 1 { "{@start}" } else { "{@start}-{@start + @length - 1}" }
  if @count == 1 { first } else { "{first} ({@count.with_commas()} times, {@stride} apart)" }
}

// Lists the first `max_ranges` ranges of affected offsets, and counts the bytes in the rest.
pub fn Footprint.ranges(self, max_ranges: Int) -> Text {
  require max_ranges > 0

  var listed = List<Text>(), unlisted = 0
  @each_stripe(stripe => if listed.size < max_ranges {
    listed.push(stripe.text())
  } else {
    unlisted += stripe.length * stripe.count
  })

  listed.join(", ") + if unlisted == 0 { "" } else { " and {unlisted.with_commas()} more" }
}
