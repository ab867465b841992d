// Totals wasted bytes by the pair of writers involved, and remembers where in memory they were.
import ./cell { Waste }
import ./sides { Side }

pub const page_size = 512
pub const max_pages = 1 << 19
pub const ram_size = page_size * max_pages

// The place of a byte in RAM, where the buffers lie end to end and each one starts a page.
pub type Position = Int where 0 <= it <= ram_size

// `later` stored over `earlier`'s bytes. If they're dead it was `earlier`'s store that was wasted,
// and if they're silent it was `later`'s.
pub data Pair { waste: Waste, earlier: Side, later: Side }

pub type ByteCount = Int where it >= 0

// A run would take a century to fill a count. This is named so that claims can leave it out.
pub fn count_is_full() -> never { panic("a count has passed 2^63") }

pub inline fn add_to_count(count: Int, more: Int) -> Int {
  count.checked_add(more) else count_is_full()
}

// One bit for each byte of a page.
pub type PageBits = [u64; page_size / 64]

// What one pair wasted in one page. A byte that's wasted twice counts twice, but has one bit.
pub data Patch {
  pair: Pair,
  page: u32,  // Counted from the start of RAM.
  bytes: ByteCount = 0,
  affected: PageBits = [0; page_size / 64],
}

pub spec fn has_bit(word: u64, bit: Int) -> Bool { 0 <= bit < 64 and (word >> bit) % 2 == 1 }

// Says whether the byte at a position in RAM is one of those affected.
pub spec fn Patch.marks(self, at: Int) -> Bool {
  at >= 0 and at / page_size == @page and has_bit(@affected[at % page_size / 64], at % 64)
}

const recent_size = 1024

pub type Ledger {
  pub readonly patches: List<Patch> = [],
  index: Map<(Pair, u32), Size> = Map(),
  // A store in a loop nearly always charges the patch that it charged last, so that's tried before
  // the index. An entry is only a guess, and is checked before it's used.
  recent: [Size; recent_size] = [0; recent_size],
}
  claim @index.size == @patches.size
  claim every key, at in @index {
    at < @patches.size and @patches[at].pair == key.0 and @patches[at].page == key.1
  }
  // So no pair has two patches for one page.
  claim every at, patch in @patches { @index.get((patch.pair, patch.page)) == at }

pub fn Ledger.new() -> Ledger { Ledger {} }

// There's a record for each page that each pair has wasted a byte in.
pub inline fn Ledger.records(self) -> Size { @patches.size }

pub spec fn Ledger.items_held(self) -> Int { @patches.size + @index.size }

pub fn Ledger.total(self, waste: Waste) -> Int {
  claim result == @charged_as(waste)

  @patches.sum(patch => if patch.pair.waste == waste { patch.bytes } else { 0 })
}

pub spec fn bytes_of_pair(patches: [Patch], pair: Pair) -> Int {
  patches.sum(patch => if patch.pair == pair { patch.bytes } else { 0 })
}

pub spec fn bytes_of_kind(patches: [Patch], waste: Waste) -> Int {
  patches.sum(patch => if patch.pair.waste == waste { patch.bytes } else { 0 })
}

pub spec fn Ledger.charged_to(self, pair: Pair) -> Int { bytes_of_pair(@patches, pair) }

pub spec fn Ledger.charged_as(self, waste: Waste) -> Int { bytes_of_kind(@patches, waste) }

pub spec fn Ledger.charged_in(self, pair: Pair, page: Int) -> Int {
  @patches.sum(patch => if patch.pair == pair and patch.page == page { patch.bytes } else { 0 })
}

pub spec fn Ledger.marks(self, pair: Pair, at: Int) -> Bool {
  any patch in @patches { patch.pair == pair and patch.marks(at) }
}

pub spec fn Ledger.has_no_empty_patch(self) -> Bool {
  every patch in @patches { patch.bytes > 0 }
}

// How many of the `count` bytes that start at `at` lie in a page.
pub spec fn bytes_in_page(at: Int, count: Int, page: Int) -> Int {
  max(min(at + count, (page + 1) * page_size) - max(at, page * page_size), 0)
}

// A charge adds its bytes to its own pair, kind and pages, and marks them. It changes nothing else.
pub spec fn is_charge(before: Ledger, after: Ledger, pair: Pair, at: Int, count: Int) -> Bool {
  after.patches.size <= before.patches.size + count
    and (after.has_no_empty_patch() or not before.has_no_empty_patch())
    and every other: Pair {
      after.charged_to(other) == before.charged_to(other) + if other == pair { count } else { 0 }
    }
    and every waste: Waste {
      after.charged_as(waste)
        == before.charged_as(waste) + if waste == pair.waste { count } else { 0 }
    }
    and every other: Pair {
      every page: u32 {
        after.charged_in(other, page)
          == before.charged_in(other, page)
            + if other == pair { bytes_in_page(at, count, page) } else { 0 }
      }
    }
    and every other: Pair {
      every i: Position {
        after.marks(other, i)
          == (before.marks(other, i) or (other == pair and at <= i < at + count))
      }
    }
}

// Charges `count` bytes, starting at `at`, to a pair.
pub inline fn Ledger.charge(edit self, pair: Pair, at: Position, count: Int) {
  require 1 <= count <= 8
  claim is_charge(old self, self, pair, at, count)

  room = 64 - at % 64
  if count <= room {
    @charge_in_word(pair, at, count)
  } else {
    @charge_in_word(pair, at, room)
    @charge_in_word(pair, at + room, count - room)
  }
}

// The bytes' bits all have to lie in one word of the page's bits.
inline fn Ledger.charge_in_word(edit self, pair: Pair, at: Position, count: Int) {
  require 1 <= count <= 8, at % 64 + count <= 64
  claim is_charge(old self, self, pair, at, count)

  found = @find_patch(pair, u32(at / page_size))
  edit patch = @patches[found]
  patch.bytes = add_to_count(patch.bytes, count)
  edit word = patch.affected[at % page_size / 64]
  word = with_bits(word, at % 64, count)
}

inline fn with_bits(word: u64, first: Int, count: Int) -> u64 {
  require 0 <= first < 64, 1 <= count <= 8
  claim every bit in 0..64 {
    has_bit(result, bit) == (has_bit(word, bit) or first <= bit < first + count)
  }

  word | (((u64(1) << count) - 1) <<% first)
}

inline fn Ledger.find_patch(edit self, pair: Pair, page: u32) -> Size {
  claim result < @patches.size and @patches[result].pair == pair and @patches[result].page == page
  claim @patches == old @patches or @patches == old @patches + [Patch { pair, page }]

  slot = (Int(pair.earlier) * 61 + Int(pair.later) * 2 + Int(pair.waste)) % recent_size
  guess = @recent[slot]
  if @patches.get(guess) is some(patch) and patch.page == page and patch.pair == pair {
    return guess
  }

  found = @find_or_add_patch(pair, page)
  @recent[slot] = found
  found
}

fn Ledger.find_or_add_patch(edit self, pair: Pair, page: u32) -> Size {
  claim result < @patches.size and @patches[result].pair == pair and @patches[result].page == page
  claim @patches == old @patches or @patches == old @patches + [Patch { pair, page }]

  found = @index.get_or_insert((pair, page), @patches.size)
  if found == @patches.size { @patches.push(Patch { pair, page }) }
  found
}
