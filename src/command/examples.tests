// The programs in examples/ give the reports in test/expected/.
import server/scenarios { run_command }
import ../main { with_tool }

const frames: [u8] = embed "../../examples/frames.asm"
const frames_report: [u8] = embed "../../test/expected/frames.txt"
const particles: [u8] = embed "../../examples/particles.asm"
const particles_report: [u8] = embed "../../test/expected/particles.txt"

// The totals were worked out by hand. In frames.asm, 60 * 2,304 bytes are dead, and 59 * 768 and
// 59 * 16 are silent. In particles.asm, 20 * 99 * 8 are silent, and 19 * 100 * 4 are of each kind.
test "the examples" with scenarios {
  with_tool(() => {
    // The limit is above what they need, and ends any damaged copy that would loop forever.
    expect run_command("- --max-steps 250000", input: frames).stdout.bytes == frames_report
    expect run_command("- --max-steps 250000", input: particles).stdout.bytes == particles_report
  })
}

const packet_loop: [u8] = embed "../../examples/packet.asm"
const packet_loop_report: [u8] = embed "../../test/expected/packet.txt"

// 100 * 32 bytes are dead, and 99 * 16 are silent.
test "the example of groups" with scenarios {
  with_tool(() => {
    expect run_command("- --by calls --max-steps 5000", input: packet_loop).stdout.bytes
      == packet_loop_report
  })
}

const table_example: [u8] = embed "../../examples/table.asm"
const table_example_report: [u8] = embed "../../test/expected/table.txt"

test "the example of unread bytes" with scenarios {
  with_tool(() => {
    expect run_command("- --unread --max-steps 5000", input: table_example).stdout.bytes
      == table_example_report
  })
}
