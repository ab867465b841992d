// One side of a pair: a store, or else the initial value or the end of the run.
import ./cell { Writer, max_writer, no_writer }

// A store's side is its writer. This isn't a variant, since a run may hold millions of pairs.
pub type Side = u32 where it <= max_writer + 1

// The earlier side of a byte that no store had written.
pub const initial_value: Side = no_writer

// The later side of a byte that nothing read or overwrote.
pub const end_of_run: Side = max_writer + 1

// Returns none if the side isn't a store.
pub fn writer_of(side: Side) -> Writer? {
  if side == initial_value or side == end_of_run { none } else { side }
}

pub fn describe(side: Side, describe_store: fn(Writer) -> Text) -> Text {
  match side {
    sides.initial_value => "(initial value)"
    sides.end_of_run => "(end of run)"
    else => describe_store(side)
  }
}
