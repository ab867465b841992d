// The parts of a buffer where waste happened, as a list of ranges and as a small picture.
import ./cell { Cell }
import ./ledger { PageBits, Pair, Patch, Position, page_size }
import ./memory { Extent, RegionSize }
import ./unread

pub type RangeCount = Int where it > 0

// All that the report shows of the waste in a buffer.
pub type Footprint {
  pub readonly wasted: Int,  // This counts a byte each time that it was wasted.
  pub readonly picture: Text,
  listing: Listing,
}

// A footprint for each buffer that has one, by the index of its region.
pub type Footprints = Map<Size, Footprint>

// Merges the patches of the pairs that `group` gives the same key, and skips those it gives none.
// If it's given the shadow's cells, it includes their unread bytes.
pub fn gather<K: Key + Copy>(
  extents: [Extent],
  patches: [Patch],
  shadow_cells: [Cell]?,
  max_ranges: RangeCount,
  group: fn(Pair) -> K?,
) -> Map<K, Footprints> {
  var bitmaps = merge_patches(extents, patches, group), groups = Map<K, Footprints>()
  if shadow_cells is some(cells) {
    groups = gather_unread(extents, cells, edit bitmaps, max_ranges, group)
  }

  for (key, region), bitmap in take bitmaps {
    groups.get_or_insert(key, Map())[region] = bitmap.footprint(extents[region], max_ranges)
  }

  groups
}

// Returns a bitmap for each key in each region.
fn merge_patches<K: Key + Copy>(
  extents: [Extent],
  patches: [Patch],
  group: fn(Pair) -> K?,
) -> Map<(K, Int), Bitmap> {
  var bitmaps = Map<(K, Int), Bitmap>()
  for patch in patches {
    key = group(patch.pair) else continue
    region = extents.partition_point(extent => extent.start <= Int(patch.page) * page_size) - 1
    bitmaps.get_or_insert((key, region), Bitmap {}).add(patch)
  }

  bitmaps
}

// No limit bounds the number of unread patches. But they come in order, so they only go into a
// bitmap if their key has one in that region already. Returns the footprints of the others.
inline fn gather_unread<K: Key + Copy>(
  extents: [Extent],
  cells: [Cell],
  edit bitmaps: Map<(K, Int), Bitmap>,
  max_ranges: RangeCount,
  group: fn(Pair) -> K?,
) -> Map<K, Footprints> {
  var groups = Map<K, Footprints>()
  for region, extent in extents {
    var sweeps = Map<K, Sweep>()
    first_page = u32(extent.start / page_size)
    unread.each_patch(cells[extent.start..extent.start + extent.size], first_page, patch => {
      key = group(patch.pair) else return
      if edit bitmaps.get((key, region)) is some(bitmap) { return bitmap.add(patch) }
      edit sweep = sweeps.get_or_insert_by(key, () => Sweep(extent, max_ranges))
      sweep.add(patch.page, patch.bytes, patch.affected)
    })

    for key, sweep in take sweeps {
      groups.get_or_insert(key, Map())[region] = sweep.into_footprint()
    }
  }

  groups
}

// Takes patches in any order, and memory for each page that they're in.
data Bitmap { pages: Map<u32, PageWaste> = Map() }

data PageWaste { bytes: Int = 0, affected: PageBits = [0; page_size / 64] }

fn Bitmap.add(edit self, patch: Patch) {
  edit merged = @pages.get_or_insert(patch.page, PageWaste {})
  merged.bytes += patch.bytes
  for i, word in patch.affected { merged.affected[i] |= word }
}

fn Bitmap.footprint(self, extent: Extent, max_ranges: RangeCount) -> Footprint {
  var sweep = Sweep(extent, max_ranges)
  for page in @pages.keys().sorted() {
    merged = @pages[page]
    sweep.add(page, merged.bytes, merged.affected)
  }

  sweep.into_footprint()
}

// Takes a buffer's affected bytes in order, and keeps only what its footprint will show. So its
// memory doesn't grow with the pages that it covers.
data Sweep {
  buffer_start: Position,  // The offsets below count from here.
  wasted: Int = 0,
  // The latest run of affected bytes, which the next may lengthen.
  run_start: Int = 0,
  run_end: Int = 0,
  stripe: Stripe? = none,  // The runs before it, which it may join.
  listing: Listing,
  drawing: Drawing,
}

fn Sweep.new(extent: Extent, max_ranges: RangeCount) -> Sweep {
  Sweep {
    buffer_start: extent.start,
    listing: Listing { max_ranges },
    drawing: Drawing(extent.size),
  }
}

// These bytes have to come after all that were added before.
fn Sweep.add(edit self, page: u32, bytes: Int, affected: PageBits) {
  @wasted += bytes
  page_offset = Int(page) * page_size - @buffer_start
  for i, word in affected {
    var rest = word
    while rest != 0 {
      skipped = rest.trailing_zeros()
      at = page_offset + i * 64 + skipped
      if at != @run_end {
        @end_run()
        @run_start = at
      }

      @run_end = at + (~(rest >> skipped)).trailing_zeros()
      rest &= rest +% (u64(1) << skipped)  // The carry clears the lowest run of ones.
    }
  }
}

// Three or more evenly spaced runs are joined in one stripe.
fn Sweep.end_run(edit self) {
  if @run_start == @run_end { return }
  @drawing.add(@run_start, @run_end)
  run = Stripe { start: @run_start, length: @run_end - @run_start }
  @stripe = if @stripe is some(stripe) { extend(stripe, run, edit @listing) } else { run }
}

fn Sweep.into_footprint(take self) -> Footprint {
  @end_run()
  if @stripe is some(stripe) { finish(stripe, edit @listing) }
  while @drawing.marks.size < @drawing.columns() { @drawing.end_column() }
  Footprint { wasted: @wasted, picture: @drawing.marks, listing: @listing }
}

const max_columns = 32

// Draws the buffer from left to right. A column is # if all its bytes are affected, + if some are,
// and . if none is. `marks` has those that are done, and `affected` counts bytes in the next.
data Drawing { size: RegionSize, marks: Text = "", affected: Int = 0, column_end: Int = 0 }

fn Drawing.new(size: RegionSize) -> Drawing {
  var drawing = Drawing { size }
  drawing.column_end = drawing.edge(1)
  drawing
}

fn Drawing.columns(self) -> Int { min(@size, max_columns) }

fn Drawing.edge(self, column: Int) -> Int { (column * @size).ceil_div(@columns()) }

inline fn Drawing.add(edit self, start: Int, end: Int) {
  var at = start
  while at < end {
    while @column_end <= at { @end_column() }
    stop = min(end, @column_end)
    @affected += stop - at
    at = stop
  }
}

fn Drawing.end_column(edit self) {
  width = @column_end - @edge(@marks.size)
  @marks.push(if @affected == 0 { '.' } else if @affected < width { '+' } else { '#' })
  @affected = 0
  @column_end = @edge(@marks.size + 1)
}

// `count` runs of one length, which start `stride` bytes apart, like a field in a list of records.
data Stripe { start: Int, length: Int, stride: Int = 0, count: Int = 1 }

// The first stripes, and a count of the bytes in the rest.
type Listing { max_ranges: RangeCount, stripes: List<Stripe> = [], unlisted: Int = 0 }
  claim @stripes.size <= @max_ranges

fn Listing.add(edit self, stripe: Stripe) {
  if @stripes.size < @max_ranges {
    @stripes.push(stripe)
  } else {
    @unlisted += stripe.length * stripe.count
  }
}

// Returns the stripe that ends with `run`, and lists the runs that can't be part of it.
fn extend(stripe: Stripe, run: Stripe, edit listing: Listing) -> Stripe {
  last = stripe.start + stripe.stride * (stripe.count - 1)
  if run.length == stripe.length {
    if run.start - last == stripe.stride { return Stripe { ..stripe, count: stripe.count + 1 } }

    // Any two runs are evenly spaced, so the second may really begin a longer stripe.
    if stripe.count == 2 {
      listing.add(Stripe { start: stripe.start, length: stripe.length })
    }

    if stripe.count <= 2 {
      return Stripe { ..run, start: last, stride: run.start - last, count: 2 }
    }
  }

  finish(stripe, edit listing)
  run
}

fn finish(stripe: Stripe, edit listing: Listing) {
  if stripe.count != 2 { return listing.add(stripe) }
  listing.add(Stripe { start: stripe.start, length: stripe.length })
  listing.add(Stripe { start: stripe.start + stripe.stride, length: stripe.length })
}

fn Stripe.text(self) -> Text {
  first = if @length == 1 { "{@start}" } else { "{@start}-{@start + @length - 1}" }
  if @count == 1 { first } else { "{first} ({@count.with_commas()} times, {@stride} apart)" }
}

// Lists the first ranges of affected offsets, and counts the bytes in the rest.
pub fn Footprint.ranges(self) -> Text {
  rest = if @listing.unlisted == 0 { "" } else { " and {@listing.unlisted.with_commas()} more" }
  @listing.stripes.map(stripe => stripe.text()).join(", ") + rest
}
