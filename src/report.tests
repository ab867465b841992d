import tasks
import ./assembler
import ./short_paths { Detail }

test percent {
  0, 0                             => "0.0%"
  1, 3                             => "33.3%"
  2, 3                             => "66.7%"
  1, 10_000                        => "<0.1%"
  9_999, 10_000                    => ">99.9%"
  Int.max_value(), Int.max_value() => "100.0%"
}

fn access_text(address: Int) -> Text {
  bad_access_text(BadAccess { address, width: 2 }, [Region { name: "b", kind: :buffer, size: 1 }])
}

test access_text {
  1 << 43         => "an access of 2 bytes at offset 0 doesn't fit in b, which has 1 byte"
  (1 << 43) - 2   => "an access of 2 bytes at offset -2 doesn't fit in b, which has 1 byte"
  1 << 42         => "an access of 2 bytes at 0x40000000000 is in no buffer or device"
  3 << 42         => "an access of 2 bytes at 0xc0000000000 is in no buffer or device"
  0               => "an access of 2 bytes at 0x0 is in no buffer or device"
  -8              => "an access of 2 bytes at 0xfffffffffffffff8 is in no buffer or device"
  Int.max_value() => "an access of 2 bytes at 0x7fffffffffffffff is in no buffer or device"
}

// Fills a buffer once, by a loop that's unrolled into `stores` stores.
fn unrolled(size: Int, stores: Int, width: Int) -> Machine {
  var source = "buffer all {size}\nfunc main\nmov r1, all\nagain:\n"
  for i in 0..stores { source.add("store{width} [r1 + {width * i}], 1\n") }
  stride = width * stores
  source.add("add r1, r1, {stride}\nble r1, all.end - {stride}, again\nret")
  var run = Machine(assembler.assemble(source))
  run.run(4 * size)
  run
}

// Returns the report with --unread. The test fails if making it takes over a megabyte.
fn report_in_little_memory(run: Machine, entries: Size, shortening: Shortening) -> Text {
  tasks.isolated(limits: tasks.Limits { memory: 1 << 20 }, () => {
    text(run, Limits { entries, ranges: 4 }, shortening, with_unread: true)
  })
}

test "showing every pair of an unrolled loop takes less memory than its buffer" {
  (stores, width, last) = each((64, 8, "504-511"), (512, 1, "511"))
  shown = report_in_little_memory(unrolled(1 << 20, stores, width), stores, Shortening {})
  expect shown.contains("\n#{stores}  ") and shown.contains("at {last} (2,048 times, 512 apart)\n")
}

type StoreCount = Int where 1 <= it <= 256
type WidthLog = Int where 0 <= it <= 3

test "the report's memory doesn't multiply its entries by their pages, for any loop or grouping" (
  stores: StoreCount,
  width_log: WidthLog,
  detail: Detail,
  is_cut: Bool,
) {
  set_time_limit(120s)
  shortening = Shortening { detail, depth: if is_cut { 1 } else { none } }
  shown = report_in_little_memory(unrolled(1 << 17, stores, 1 << width_log), stores, shortening)
  expect shown.count("(end of run)") == if detail is :stores { stores } else { 1 }
}
