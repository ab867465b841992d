import ./assembler

// A slash stands for a line break.
fn start(lines: Str) -> Machine { Machine(assembler.assemble(lines.replace("/", "\n"))) }

fn finish(lines: Str) -> Machine {
  var machine = start(lines)
  machine.run(1_000_000)
  machine
}

fn compute(mnemonic: Str, left: Int, right: Int) -> Int {
  operands = "mov r1, 0x{u64.wrap(left).hex(1)}/mov r2, 0x{u64.wrap(right).hex(1)}"
  finish("func main/{operands}/{mnemonic} r3, r1, r2/halt").registers[3]
}

test compute {
  "add", Int.max_value(), 1  => Int.min_value()
  "sub", 3, 5                => -2
  "mul", 1 << 62, 6          => Int.min_value()
  "div", -7, 2               => -3
  "div", Int.min_value(), -1 => Int.min_value()
  "rem", -7, 2               => -1
  "rem", Int.min_value(), -1 => 0
  "and", 12, 10              => 8
  "or", 12, 10               => 14
  "xor", 12, 10              => 6
  "shl", 3, 65               => 6
  "shr", -1, 60              => 15
  "sar", -32, 4              => -2
}

// Says whether the branch is taken for a number below, equal to and above zero.
fn branches(mnemonic: Str) -> List<Bool> {
  [-1, 0, 1]
    .map(n => finish("func main/mov r1, {n}/{mnemonic} r1, 0, out/mov r2, 1/out: ret"))
    .map(machine => machine.registers[2] == 0)
}

test branches {
  "beq" => [false, true, false]
  "bne" => [true, false, true]
  "blt" => [true, false, false]
  "ble" => [true, true, false]
  "bgt" => [false, false, true]
  "bge" => [false, true, true]
}

test "each width loads and stores just its own bytes" {
  (width, low) = each((1, 0xff), (2, 0xffff), (4, 0xffff_ffff), (8, -1))
  stored = finish("buffer b 8/func main/store{width} [b], -1/load8 r1, [b]/ret")
  loaded = finish("buffer b 8/func main/store8 [b], -1/load{width} r1, [b]/ret")
  expect stored.registers[1] == low and loaded.registers[1] == low
}

test "the stack grows down, and gives values back in reverse" {
  machine =
    finish("buffer s 16/func main/mov sp, s.end/push 1/push 2/load8 r0, [s]/pop r1/pop r2/ret")
  expect machine.registers[..3] == [2, 2, 1]
  expect machine.registers[stack_pointer] == memory.region_address(0) + 16
}

test "only the first register of a device named console prints" {
  code = "func main/store1 [console], 'a'/store1 [console + 1], 'b'/store2 [console], 0x163/ret"
  var with_device = finish("device console 2/{code}")
  var with_buffer = finish("buffer console 2/{code}")
  expect with_device.take_printed() == ['a', 'c'] and with_device.take_printed().is_empty()
  expect with_buffer.take_printed().is_empty()
}

test "a store is charged to the path that it's on, before and after a call" {
  machine =
    finish("buffer b 1/func set/store1 [b], 0/ret/func main/call set/store1 [b], 1/call set/ret")
  pairs = machine.memory.shadow.ledger.patches.map(patch => patch.pair)
  expect pairs.map(pair => machine.paths.describe_writer(pair.earlier))
    == ["main:6 > set:3", "main:7"]
  expect pairs.map(pair => machine.paths.describe_writer(pair.later))
    == ["main:7", "main:8 > set:3"]
}

test "a fault stops the machine at the instruction that caused it" {
  var machine = finish("func f/mov r1, 5/rem r1, r1, r0/ret/func main/call f/ret")
  machine.run(10)
  expect machine.state == :faulted(:division_by_zero)
  expect machine.place() == "main:6 > f:3" and machine.steps == 2 and machine.registers[1] == 5
}

test "a push with no stack faults, and leaves sp alone" {
  machine = finish("func main/push 1/ret")
  expect machine.state == :faulted(:bad_access(BadAccess { address: -8, width: 8 }))
  expect machine.registers[stack_pointer] == 0
}

test "endless recursion faults" {
  machine = finish("func main/call main/ret")
  expect machine.state == :faulted(:calls_too_deep) and machine.steps == max_call_depth
}

test "a run can be cut into slices anywhere" (slice: u8) {
  lines =
    "buffer b 4/func f/store4 [b], r1/ret/func main/top: call f/add r1, r1, 1/blt r1, 50, top/ret"
  var sliced = start(lines)
  while sliced.state is :running { sliced.run(Int(slice) + 1) }
  expect sliced.state is :finished and sliced.steps == 251
  expect sliced.memory.shadow.ledger.patches == finish(lines).memory.shadow.ledger.patches
  expect sliced.memory.shadow.ledger.total(:dead) == 49 * 4
}
