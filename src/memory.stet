// The machine's memory: buffers in RAM, which are shadowed, and devices' registers, which aren't.
//
// Each region has its own window of addresses. The top bits of an address number the region, from
// 1, and the rest are an offset in it. So an overrun faults, unless it's by a whole window.
import ./cell { Cell, Writer, no_writer }
import ./ledger { Pair, Position, add_to_count, page_size, ram_size }
import ./shadow { Shadow }
import ./unread

pub type Kind = buffer | device
pub type RegionSize = Int where 1 <= it <= ram_size

// `contents` are the values that the program's text gives to the first bytes. The rest are zero.
pub data Region { name: Text, kind: Kind, size: RegionSize, contents: List<u8> = [] }
  where contents.size <= size

// Where a region's bytes are kept.
pub data Extent { kind: Kind, start: Position, size: RegionSize }

spec fn Extent.end(self) -> Int { @start + @size }

// The access doesn't lie wholly inside one region.
pub data BadAccess { address: Int, width: Width }

pub type Width = Int where it == 1 or it == 2 or it == 4 or it == 8

pub type Memory {
  pub readonly extents: List<Extent>,
  bytes: List<u8>,
  pub readonly shadow: Shadow,
  pub readonly buffer_bytes_stored: Int = 0,
  pub readonly device_bytes_stored: Int = 0,
}
  // Each region starts a page, and no two overlap.
  claim @shadow.cells.size == @bytes.size <= ram_size
  claim every extent in @extents {
    extent.start % page_size == 0 and extent.end() <= @bytes.size
  }
  claim every j, later in @extents {
    every i in 0..j { @extents[i].end() <= later.start }
  }
  // No stored byte is counted twice.
  claim @shadow.wasted_or_pending() <= @buffer_bytes_stored
  // No byte of a device is ever marked as waste, whichever region a store was aimed at.
  claim every extent in @extents {
    every pair: Pair {
      every at in extent.start..extent.end() {
        extent.kind is :buffer or not @shadow.ledger.marks(pair, at)
      }
    }
  }
  // Nor is one ever left unread.
  claim every extent in @extents {
    every at in extent.start..extent.end() {
      extent.kind is :buffer or not @shadow.cells[at].is_pending()
    }
  }

// With any more, the last of the 2^19 regions that fit in RAM would have no positive address.
const offset_bits = 43
const window_size = 1 << offset_bits

pub fn region_address(index: Size) -> Int { (index + 1) << offset_bits }

// Returns the index of the region whose window holds an address, and the offset in that window.
fn split_address(address: Int) -> (Int, Int) {
  ((address >> offset_bits) - 1, address & (window_size - 1))
}

// Does the same for the region whose start is nearest, on either side, which is the one that a bad
// address is surely meant for. An address that's just halfway between two has none.
pub fn nearest_region(address: Int) -> (Int, Int)? {
  claim every index in 0..ledger.max_pages {
    offset = address - region_address(index)
    if -(1 << 42) < offset < 1 << 42 { result is some((i, at)) and i == index and at == offset }
  }

  (index, shifted) = split_address(address +% window_size / 2)
  if shifted == 0 { none } else { (index, shifted - window_size / 2) }
}

// Returns the memory that a region takes up.
pub fn Region.paged_size(self) -> Int { @size.round_up(page_size) }

// A region starts with its contents, which are preset, and then has blank zeros.
spec fn is_laid_out(region: Region, extent: Extent, bytes: [u8], cells: [Cell]) -> Bool {
  extent.kind == region.kind
    and extent.size == region.size
    and extent.end() <= bytes.size == cells.size
    and every at in extent.start..extent.end() {
      if at - extent.start < region.contents.size {
        bytes[at] == region.contents[at - extent.start] and cells[at] == cell.preset
      } else {
        bytes[at] == 0 and cells[at] == cell.blank
      }
    }
}

// The regions have to fit in `ram_size`.
pub fn Memory.new(regions: [Region]) -> Memory {
  claim result.shadow.ledger.patches.is_empty()
  claim result.buffer_bytes_stored == 0 and result.device_bytes_stored == 0
  claim result.extents.size == regions.size
  claim every i, region in regions {
    is_laid_out(region, result.extents[i], result.bytes, result.shadow.cells)
  }

  size = regions.sum(region => region.paged_size())
  var extents = List<Extent>(), bytes = List.filled(size, u8(0)), shadow = Shadow(size), start = 0
  for i, region in regions {
    invariant extents.size == i and start % page_size == 0 and start >= 0
    invariant every extent in extents { extent.start % page_size == 0 and extent.end() <= start }
    invariant start == regions[..i].sum(region => region.paged_size())
    invariant every at in start..size { bytes[at] == 0 and shadow.cells[at] == cell.blank }
    invariant every k in 0..i { is_laid_out(regions[k], extents[k], bytes, shadow.cells) }

    extents.push(Extent { kind: region.kind, start, size: region.size })
    bytes[start..start + region.contents.size].copy_from(region.contents)
    shadow.preset(start, region.contents.size)
    start += region.paged_size()
  }

  Memory { extents, bytes, shadow }
}

pub proof fn waste_is_at_most_what_was_stored(memory: Memory) {
  claim memory.shadow.ledger.charged_as(:dead) + memory.shadow.ledger.charged_as(:silent)
    <= memory.buffer_bytes_stored
}

pub proof fn waste_with_unread_bytes_is_at_most_what_was_stored(memory: Memory, max_pairs: Size) {
  claim if unread.count(memory.shadow.cells, max_pairs) is some(counts) {
    memory.shadow.ledger.charged_as(:dead)
        + memory.shadow.ledger.charged_as(:silent)
        + counts.values().sum()
      <= memory.buffer_bytes_stored
  }
}

spec fn Memory.extent_at(self, address: Int) -> Extent? {
  if address < 0 { none } else { @extents.get(address / window_size - 1) }
}

pub spec fn Memory.allows(self, address: Int, width: Int) -> Bool {
  @extent_at(address) is some(extent) and address % window_size + width <= extent.size
}

// An index that's off by less than 2^42, either way, reaches its own region or nothing.
pub proof fn a_stray_index_reaches_no_other_region(
  memory: Memory,
  index: Int,
  offset: Int,
  width: Width,
) {
  require 0 <= index < memory.extents.size, -(1 << 42) < offset < 1 << 42

  claim memory.allows(region_address(index) + offset, width)
    == (0 <= offset <= memory.extents[index].size - width)
  claim if offset >= 0 {
    memory.extent_at(region_address(index) + offset) == memory.extents[index]
  }
}

// A load reads a little-endian number, and changes nothing but a buffer's shadow.
pub spec fn is_load(before: Memory, after: Memory, address: Int, width: Int, number: Int) -> Bool {
  extent = before.extent_at(address) else return false
  at = extent.start + address % window_size
  before.allows(address, width)
    and number == little_endian(before.bytes[at..at + width])
    and after.extents == before.extents
    and after.bytes == before.bytes
    and after.buffer_bytes_stored == before.buffer_bytes_stored
    and after.device_bytes_stored == before.device_bytes_stored
    and match extent.kind {
      :buffer => shadow.is_load(before.shadow, after.shadow, at, width)
      :device => identical(after, before)
    }
}

// A store writes a value's low bytes, and leaves the rest of memory alone.
pub spec fn is_store(
  before: Memory,
  after: Memory,
  address: Int,
  width: Width,
  value: u64,
  writer: Writer,
) -> Bool {
  extent = before.extent_at(address) else return false
  at = extent.start + address % window_size
  before.allows(address, width)
    and after.extents == before.extents
    and after.bytes.size == before.bytes.size
    and little_endian(after.bytes[at..at + width]) == value % (1 << (8 * width))
    and every i, was in before.bytes { at <= i < at + width or after.bytes[i] == was }
    and match extent.kind {
      // The shadow is told that a store changes nothing exactly if all of memory stays the same.
      :buffer => shadow.is_store(
        before.shadow,
        after.shadow,
        at,
        width,
        writer,
        after.bytes == before.bytes,
      )
        and after.buffer_bytes_stored == before.buffer_bytes_stored + width
        and after.device_bytes_stored == before.device_bytes_stored
      // A write to a device leaves no trace that could be called waste, now or later.
      :device => identical(after.shadow, before.shadow)
        and after.buffer_bytes_stored == before.buffer_bytes_stored
        and after.device_bytes_stored == before.device_bytes_stored + width
    }
}

// Numbers are little-endian, and a narrow one is extended with zeros.
pub inline fn Memory.load(edit self, address: Int, width: Width) -> u64 {
  claim succeeds == (old self).allows(address, width)
  claim if fails { identical(self, old self) }
  claim if succeeds { is_load(old self, self, address, width, result) }

  (kind, at) = @locate(address, width)
  if kind is :buffer { @shadow.load(at, width) }
  read_number(@bytes, at, width)
}

// Stores the low `width` bytes of a value.
pub inline fn Memory.store(edit self, address: Int, width: Width, value: u64, writer: Writer) {
  proved require writer != no_writer
  claim succeeds == (old self).allows(address, width)
  claim if fails { identical(self, old self) }
  claim if succeeds { is_store(old self, self, address, width, value, writer) }

  (kind, at) = @locate(address, width)
  before = read_number(@bytes, at, width)
  write_number(edit @bytes, at, width, value)

  // Comparing the two numbers is enough to tell whether any byte of memory changed.
  prove (read_number(@bytes, at, width) == before) == (@bytes == old @bytes)
  match kind {
    :buffer => {
      @buffer_bytes_stored = add_to_count(@buffer_bytes_stored, width)
      @shadow.store(at, width, writer, read_number(@bytes, at, width) == before)
    }
    :device => @device_bytes_stored = add_to_count(@device_bytes_stored, width)
  }
}

inline fn Memory.locate(self, address: Int, width: Width) -> (Kind, Position) {
  (index, offset) = split_address(address)
  extent = @extents.get(index) else fail BadAccess { address, width }
  if offset + width > extent.size { fail BadAccess { address, width } }
  (extent.kind, extent.start + offset)
}

inline fn read_number(bytes: [u8], at: Position, width: Width) -> u64 {
  require at + width <= bytes.size
  claim result == little_endian(bytes[at..at + width])

  match width {
    1 => u64(bytes[at])
    2 => u64(bytes.load_le16(at))
    4 => u64(bytes.load_le32(at))
    else => bytes.load_le64(at)
  }
}

inline fn write_number(edit bytes: [u8], at: Position, width: Width, value: u64) {
  require at + width <= bytes.size
  claim little_endian(bytes[at..at + width]) == value % (1 << (8 * width))
  claim every i, was in old bytes { at <= i < at + width or bytes[i] == was }

  match width {
    1 => bytes[at] = u8.wrap(value)
    2 => bytes.store_le16(at, u16.wrap(value))
    4 => bytes.store_le32(at, u32.wrap(value))
    else => bytes.store_le64(at, value)
  }
}
