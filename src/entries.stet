// The report's ranked entries are pairs, or else groups of them. This has all that differs.
import ./call_paths { CallPaths }
import ./cell { Writer }
import ./ledger { Pair, Patch }
import ./ranking
import ./short_paths { ShortPaths }
import ./sides { Side }
import ./unread { Counts }

// A pair is its own key. A group's key is its pair of leaders, and it also has a count of pairs.
pub data Entry { key: Pair, bytes: Int, pair_count: Int? = none }

// The most wasteful entries, and the sum of the rest.
pub data Top { shown: List<Entry>, rest_count: Int, rest_bytes: Int }

// Only those that are shown become entries, since there may be millions of others.
fn take_top<T>(ranked: [T], count: Size, entry_of: fn(T) -> Entry) -> Top {
  shown = ranked.first_items(count).map(entry_of)
  rest = ranked[shown.size..]
  Top { shown, rest_count: rest.size, rest_bytes: rest.sum(item => entry_of(item).bytes) }
}

pub fn Top.all_bytes(self) -> Int { @shown.sum(entry => entry.bytes) + @rest_bytes }

pub trait EntryKind {
  noun(self) -> Str
  top(self, patches: [Patch], unread: Counts, count: Size) -> Top

  // The key of the entry that a pair is in.
  key_of(self, pair: Pair) -> Pair

  // The line that a pair's side adds to its entry's list, if any.
  line_to_list(self, side: Side) -> Int?

  // Describes the store on one side of a key, given the lines that were listed for that side.
  describe(self, writer: Writer, lines: Set<Int>) -> Text
}

pub data Pairs { paths: read CallPaths }

pub Pairs is EntryKind {
  fn noun(self) -> Str { "pair" }

  fn top(self, patches: [Patch], unread: Counts, count: Size) -> Top {
    ranked = ranking.rank(patches, unread)
    take_top(ranked, count, item => Entry { key: item.pair, bytes: item.bytes })
  }

  fn key_of(self, pair: Pair) -> Pair { pair }

  // A writer knows its own line.
  fn line_to_list(self, _side: Side) -> Int? { none }

  fn describe(self, writer: Writer, _lines: Set<Int>) -> Text { @paths.describe_writer(writer) }
}

pub data Groups { paths: ShortPaths, max_ranges: Int }

pub Groups is EntryKind {
  fn noun(self) -> Str { "group" }

  fn top(self, patches: [Patch], unread: Counts, count: Size) -> Top {
    ranked = ranking.rank_groups(patches, unread, writer => @paths.leader(writer))
    take_top(ranked, count, group => Entry {
      key: group.leaders,
      bytes: group.bytes,
      pair_count: group.pair_count,
    })
  }

  fn key_of(self, pair: Pair) -> Pair { ranking.leaders_of(pair, writer => @paths.leader(writer)) }

  fn line_to_list(self, side: Side) -> Int? { @paths.line(try sides.writer_of(side)) }

  fn describe(self, writer: Writer, lines: Set<Int>) -> Text {
    @paths.describe(writer, lines, @max_ranges)
  }
}
