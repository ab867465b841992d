// The programs in examples/ give the reports in test/expected/, whose totals were worked out by
// hand.
import server/scenarios { run_command }
import ../main { with_tool }

const sources = embed "../../examples/"
const reports = embed "../../test/expected/"

fn contents(files: [(Str, [u8])], name: Str) -> List<u8> {
  files.first_where(file => file.0 == name)?.1 else panic("there's no such example")
}

// `max_steps` is above what the example needs, and ends any damaged copy that would loop forever.
fn expect_report(name: Str, max_steps: Int, options: Str = "") {
  with_tool(() => {
    source = contents(sources, "{name}.asm")
    ran = run_command("- {options} --max-steps {max_steps}", input: source)
    expect ran.stdout.bytes == contents(reports, "{name}.txt")
  })
}

// This is the one in README.md. 4 bytes are dead, and 2 are silent.
test "score.asm" with scenarios { expect_report("score", 100) }

// 60 * 2,304 bytes are dead, and 59 * 768 and 59 * 16 are silent.
test "frames.asm" with scenarios { expect_report("frames", 250_000) }

// 20 * 99 * 8 bytes are silent, and 19 * 100 * 4 are of each kind.
test "particles.asm" with scenarios { expect_report("particles", 250_000) }

// 100 * 32 bytes are dead, and 99 * 16 are silent.
test "packet.asm, in groups" with scenarios { expect_report("packet", 5000, "--by calls") }

// 4,096 - 64 bytes are unread.
test "table.asm, with its unread bytes" with scenarios { expect_report("table", 5000, "--unread") }
