import ./ledger { Pair }

const buffer = region_address(0)
const device = region_address(1)
const settings = region_address(2)

fn small_memory() -> Memory {
  Memory([
    Region { name: "buffer", kind: :buffer, size: 16 },
    Region { name: "device", kind: :device, size: 8 },
    Region { name: "settings", kind: :buffer, size: 4, contents: [1, 2] },
  ])
}

// Lists each charge's pair, its bytes, and the bits of its page's first 64 bytes.
fn Memory.charges(self) -> List<(Pair, Int, u64)> {
  @shadow.ledger.patches.map(patch => (patch.pair, patch.bytes, patch.affected[0]))
}

test "numbers are little-endian, and a narrow store keeps the low bytes" {
  var memory = small_memory()
  memory.store(buffer + 1, 8, 0x0807_0605_0403_0201, 1)
  memory.store(buffer + 2, 2, 0x11_eeff, 1)
  expect memory.load(buffer, 8) == 0x0706_0504_eeff_0100
  expect memory.load(buffer + 2, 1) == 0xff
  expect memory.load(settings, 4) == 0x0201
}

test "an access has to lie wholly inside a region" {
  var memory = small_memory()
  address = each(0, -1, buffer - 1, buffer + 13, device + 8, region_address(3), Int.min_value())
  expect memory.load(address, 4) fails BadAccess { width: 4, .. }
  expect memory.store(address, 4, 0, 1) fails BadAccess { width: 4, .. }
  expect memory.buffer_bytes_stored == 0 and memory.device_bytes_stored == 0
}

test "only the unread bytes of a store are dead" {
  var memory = small_memory()
  memory.store(buffer, 8, 5, 1)
  _ = memory.load(buffer + 2, 2)
  memory.store(buffer, 8, 6, 2)
  expect memory.charges() == [(Pair { waste: :dead, earlier: 1, later: 2 }, 6, 0xf3)]
}

test "a store is silent only if none of its bytes changes" {
  var memory = small_memory()
  memory.store(buffer, 4, 5, 1)
  memory.store(buffer, 4, memory.load(buffer, 4) + 1, 2)
  expect memory.charges().is_empty()
  memory.store(buffer, 4, memory.load(buffer, 4), 3)
  expect memory.charges() == [(Pair { waste: :silent, earlier: 2, later: 3 }, 4, 0xf)]
}

test "storing a preset value is silent, and storing a blank byte's zero isn't" {
  var memory = small_memory()
  memory.store(settings, 4, 0x0201, 1)
  expect memory.charges() == [(Pair { waste: :silent, earlier: 0, later: 1 }, 2, 0x3)]
}

test "a device's registers keep their values, and are never charged" {
  var memory = small_memory()
  memory.store(device, 4, 7, 1)
  memory.store(device, 4, 9, 2)
  memory.store(device, 4, memory.load(device, 4), 3)
  expect memory.load(device, 4) == 9
  expect memory.charges().is_empty() and memory.device_bytes_stored == 12
}
