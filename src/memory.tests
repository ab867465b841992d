import ./ledger { Pair }
import ./unread

const buffer = region_address(0)
const device = region_address(1)
const settings = region_address(2)

fn small_memory() -> Memory {
  Memory([
    Region { name: "buffer", kind: :buffer, size: 16 },
    Region { name: "device", kind: :device, size: 8 },
    Region { name: "settings", kind: :buffer, size: 4, contents: [1, 2] },
  ])
}

// Lists each charge's pair, its bytes, and the bits of its page's first 64 bytes.
fn Memory.charges(self) -> List<(Pair, Int, u64)> {
  @shadow.ledger.patches.map(patch => (patch.pair, patch.bytes, patch.affected[0]))
}

test "numbers are little-endian, and a narrow store keeps the low bytes" {
  var memory = small_memory()
  memory.store(buffer + 1, 8, 0x0807_0605_0403_0201, 1)
  memory.store(buffer + 2, 2, 0x11_eeff, 1)
  expect memory.load(buffer, 8) == 0x0706_0504_eeff_0100
  expect memory.load(buffer + 2, 1) == 0xff
  expect memory.load(settings, 4) == 0x0201
}

test "an access has to lie wholly inside a region" {
  var memory = small_memory()
  address = each(0, -1, buffer - 1, buffer + 13, device + 8, region_address(3), Int.min_value())
  expect memory.load(address, 4) fails BadAccess { width: 4, .. }
  expect memory.store(address, 4, 0, 1) fails BadAccess { width: 4, .. }
  expect memory.buffer_bytes_stored == 0 and memory.device_bytes_stored == 0
}

test "only the unread bytes of a store are dead" {
  var memory = small_memory()
  memory.store(buffer, 8, 5, 1)
  _ = memory.load(buffer + 2, 2)
  memory.store(buffer, 8, 6, 2)
  expect memory.charges() == [(Pair { waste: :dead, earlier: 1, later: 2 }, 6, 0xf3)]
}

test "a store is silent only if none of its bytes changes" {
  var memory = small_memory()
  memory.store(buffer, 4, 5, 1)
  memory.store(buffer, 4, memory.load(buffer, 4) + 1, 2)
  expect memory.charges().is_empty()
  memory.store(buffer, 4, memory.load(buffer, 4), 3)
  expect memory.charges() == [(Pair { waste: :silent, earlier: 2, later: 3 }, 4, 0xf)]
}

test "storing a preset value is silent, and storing a blank byte's zero isn't" {
  var memory = small_memory()
  memory.store(settings, 4, 0x0201, 1)
  expect memory.charges() == [(Pair { waste: :silent, earlier: 0, later: 1 }, 2, 0x3)]
}

test "a device's registers keep their values, and are never charged" {
  var memory = small_memory()
  memory.store(device, 4, 7, 1)
  memory.store(device, 4, 9, 2)
  memory.store(device, 4, memory.load(device, 4), 3)
  expect memory.load(device, 4) == 9
  expect memory.charges().is_empty() and memory.device_bytes_stored == 12
}

// The generated accesses below use a few offsets around the end of a region's first page, and a few
// values, so that they often overlap and often change nothing.
const first_offset = page_size - 8
const preset_end = page_size - 3
const trial_size = page_size + 12

type Offset = Int where 0 <= it <= 12

table Value | number: u64 {
  zero      | 0
  one       | 1
  all_ones  | 0x0101_0101_0101_0101
}

table Target   | is_device: Bool {
  main_buffer  | false
  other_buffer | false
  registers    | true
}

// It's a load if it has no value. Access number i is made by writer i + 1.
data Access { target: Target, offset: Offset, width_log: WidthLog, value: Value? }
type WidthLog = Int where 0 <= it <= 3
type Accesses = List<Access> where it.size <= 40

fn Access.start(self) -> Int { first_offset + @offset }

fn Access.end(self) -> Int { @start() + (1 << @width_log) }

fn Access.touches(self, target: Target, offset: Int) -> Bool {
  @target == target and @start() <= offset < @end()
}

fn Access.byte(self, offset: Int) -> u8? { (try @value).number.le_bytes()[offset - @start()] }

// Returns the memory after the accesses, and each byte that a load saw.
fn perform(accesses: [Access]) -> (Memory, List<u8>) {
  var memory = Memory(Target.all.map(target => Region {
    name: target.name,
    kind: if target.is_device { :device } else { :buffer },
    size: trial_size,
    contents: List.filled(preset_end, u8(0)),
  }))

  var seen = List<u8>()
  for i, access in accesses {
    address = region_address(Int(access.target)) + access.start()
    width = access.end() - access.start()
    if access.value is some(value) {
      memory.store(address, width, value.number, u32(i + 1))
    } else {
      seen.extend(memory.load(address, width).le_bytes()[..width])
    }
  }

  (memory, seen)
}

data WastedByte { pair: Pair, target: Target, offset: Int }

fn wasted_bytes(patches: [ledger.Patch]) -> Set<WastedByte> {
  var wasted = Set<WastedByte>()
  for patch in patches {
    for i in 0..page_size {
      if (patch.affected[i / 64] >> (i % 64)) & 1 == 0 { continue }
      offset = Int(patch.page) % 2 * page_size + i
      wasted.add(WastedByte { pair: patch.pair, target: Target.all[patch.page / 2], offset })
    }
  }

  wasted
}

// The model keeps no shadow. It answers each question by searching the whole history.
fn value_after(history: [Access], target: Target, offset: Int) -> u8 {
  history
      .filter(access => access.touches(target, offset))
      .filter_map(access => access.byte(offset))
      .last()
    else 0
}

fn is_silent(history: [Access], i: Int, offset: Int) -> Bool {
  store = history[i]
  for at in store.start()..store.end() {
    if store.byte(at) != value_after(history[..i], store.target, at) { return false }
  }

  match history[..i].find_last_where(access => access.touches(store.target, offset)) {
    none => offset < preset_end
    some(last) => history[last].value is none or is_silent(history, last, offset)
  }
}

fn modeled_waste(history: [Access]) -> Set<WastedByte> {
  var wasted = Set<WastedByte>()
  for i, store in history {
    if store.value is none or store.target.is_device { continue }
    for offset in store.start()..store.end() {
      touches = history[..i].map(access => access.touches(store.target, offset))
      var earlier = 0
      for k in 0..i {
        if touches[k] and history[k].value is not none { earlier = k + 1 }
      }

      var pair = Pair { waste: :silent, earlier: u32(earlier), later: u32(i + 1) }
      if not is_silent(history, i, offset) {
        was_read = touches[earlier..].has(true)
        if earlier == 0 or was_read or is_silent(history, earlier - 1, offset) { continue }
        pair.waste = :dead
      }

      wasted.add(WastedByte { pair, target: store.target, offset })
    }
  }

  wasted
}

test "the waste is what a search of the whole history finds" (accesses: Accesses) {
  (memory, _) = perform(accesses)
  expected = modeled_waste(accesses)
  expect wasted_bytes(memory.shadow.ledger.patches) == expected
  for patch in memory.shadow.ledger.patches {
    expect patch.bytes == patch.affected.sum(word => word.count_ones())
  }
}

test "leaving out all the waste changes nothing that's read" (accesses: Accesses) {
  (memory, seen) = perform(accesses)
  var patches = copy memory.shadow.ledger.patches
  with_unread = each(false, true)
  if with_unread {
    unread.each_patch(memory.shadow.cells, 0, patch => patches.push(patch))
  }

  var left_out = Set<(Int, Int)>()
  for byte in wasted_bytes(patches) {
    writer = if byte.pair.waste is :dead { byte.pair.earlier } else { byte.pair.later }
    expect not left_out.has((Int(writer), byte.offset))  // No written byte is counted twice.
    left_out.add((Int(writer), byte.offset))
  }

  var bytes = Map<(Target, Int), u8>(), still_seen = List<u8>()
  for i, access in accesses {
    for offset in access.start()..access.end() {
      match access.byte(offset) {
        none => still_seen.push(bytes.get((access.target, offset)) else 0)
        some(byte) => if not left_out.has((i + 1, offset)) { bytes[(access.target, offset)] = byte }
      }
    }
  }

  expect still_seen == seen
}
