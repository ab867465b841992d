import ./cell
import ./ledger { Ledger }

const any_pair = Pair { waste: :dead, earlier: 1, later: 2 }

// The footprint of these offsets in a buffer that isn't the first in RAM.
fn footprint_of(size: RegionSize, offsets: [Int], max_ranges: RangeCount) -> Footprint {
  extents = [
    Extent { kind: :buffer, start: 0, size: 1 },
    Extent { kind: :buffer, start: 512, size },
  ]
  var charges = Ledger()
  for offset in offsets { charges.charge(any_pair, 512 + offset, 1) }
  gather(extents, charges.patches, none, max_ranges, _ => some(0))[0][1]
}

// Each x in the pattern is an affected byte.
fn drawn(pattern: Str, max_ranges: RangeCount = 1) -> Footprint {
  offsets = List.filled_by(pattern.size, i => i).filter(i => pattern[i] == 'x')
  footprint_of(pattern.size, offsets, max_ranges)
}

fn first_three_ranges(pattern: Str) -> Text { drawn(pattern, 3).ranges() }

test first_three_ranges {
  "x"                => "0"
  ".xxx..x"          => "1-3, 6"
  "x.x"              => "0, 2"
  "xx..xx..xx..x"    => "0-1 (3 times, 4 apart), 12"
  "x....x.x.x"       => "0, 5 (3 times, 2 apart)"
  "x.xx.x.xxx.x.x.x" => "0, 2-3, 5 and 6 more"
}

test "a run goes on across words and pages" {
  expect drawn("." + "x".repeat(1100) + ".").ranges() == "1-1100"
}

test "a picture has a column for each byte of a small buffer, and 32 for a large one" {
  expect drawn("x..xx").picture == "#..##"
  expect drawn("x".repeat(33) + ".".repeat(30) + "x").picture == "################+..............+"
}

test "waste is split by buffer, and a byte's repeats are counted" {
  extents = [
    Extent { kind: :buffer, start: 0, size: 600 },
    Extent { kind: :buffer, start: 1024, size: 9 },
  ]
  var charges = Ledger()
  for at in [1024, 599, 599, 0] { charges.charge(any_pair, at, 1) }
  charges.charge(Pair { ..any_pair, later: 3 }, 1, 1)
  charges.charge(Pair { ..any_pair, waste: :silent }, 2, 1)
  groups = gather(extents, charges.patches, none, 9, pair => if pair.waste is :dead {
    some(0)
  } else {
    none
  })

  expect groups.size == 1
  expect groups[0].map((region, found) => "{region}: {found.wasted} at {found.ranges()}")
    == ["1: 1 at 0", "0: 4 at 0-1, 599"]
}

// The steps are small, so that runs touch and strides repeat, and they begin just before a page
// ends.
type Gap = Int where 0 <= it <= 3
type Length = Int where 1 <= it <= 3

test "the stripes and the picture show exactly the affected bytes" (runs: List<(Gap, Length)>) {
  var offsets = List<Int>(), at = 500
  for (gap, length) in runs + [(0, 1)] {
    for i in 0..length { offsets.push(at + gap + i) }
    at += gap + length
  }

  footprint = footprint_of(at, offsets.reversed(), offsets.size)
  var covered = List<Int>()
  for stripe in footprint.listing.stripes {
    for i in 0..stripe.count * stripe.length {
      covered.push(stripe.start + i / stripe.length * stripe.stride + i % stripe.length)
    }
  }

  expect covered == offsets

  for column, mark in footprint.picture.bytes {
    inside = List.filled_by(at, i => i).filter(i => i * 32 / at == column)
    expect (mark == '#') == inside.all(i => offsets.has(i))
    expect (mark == '.') == not inside.any(i => offsets.has(i))
  }
}

type Source = neither | unread | charged | both

// Unread bytes go straight to a footprint, or through a bitmap if their buffer has any charge.
test "unread bytes leave the footprint that charging them would" (
  runs: List<(Source, Length)>,
  has_charges: Bool,
) {
  extents = [
    Extent { kind: :buffer, start: 0, size: 1 },
    Extent { kind: :buffer, start: 512, size: 504 + runs.sum(run => run.1) },
  ]
  var cells = List.filled(512 + 504, cell.blank), charges = Ledger(), all_charged = Ledger()
  for (source, length) in runs {
    is_unread = source is :unread | :both
    if is_unread { all_charged.charge(any_pair, cells.size, length) }
    if has_charges and source is :charged | :both {
      charges.charge(any_pair, cells.size, length)
      all_charged.charge(any_pair, cells.size, length)
    }

    cells.grow_by(length, Cell.new(u32(length), not is_unread))
  }

  expect gather(extents, charges.patches, cells, 3, _ => some(0))
    == gather(extents, all_charged.patches, none, 3, _ => some(0))
}
