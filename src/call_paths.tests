const main_function = 0
const relay = 1
const leaf = 2

// main calls relay and then leaf. relay calls leaf and then itself twice, and stores nothing.
fn sample_paths() -> CallPaths {
  functions = [
    Function { name: "main", entry: 0, store_lines: [1], call_lines: [2, 3] },
    Function { name: "relay", entry: 0, call_lines: [11, 12, 13] },
    Function { name: "leaf", entry: 0, store_lines: [21, 22] },
  ]
  CallPaths(functions, main_function)
}

fn CallPaths.store_text(self, path: PathId, site: u32) -> Text {
  @describe_writer(@writer(path, site))
}

test "one store has a writer for each path that reaches it" {
  var paths = sample_paths()
  in_relay = paths.enter(root, 0, relay)
  relayed = paths.enter(in_relay, 0, leaf)
  direct = paths.enter(root, 1, leaf)
  expect paths.store_text(root, 0) == "main:1"
  expect paths.store_text(relayed, 0) == "main:2 > relay:11 > leaf:21"
  expect paths.store_text(relayed, 1) == "main:2 > relay:11 > leaf:22"
  expect paths.store_text(direct, 0) == "main:3 > leaf:21"
  expect paths.enter(root, 1, leaf) == direct
}

test "recursion is folded at a call that's already on the path" {
  var paths = sample_paths()
  var path = paths.enter(root, 0, relay)
  for site in [u32(1), 1, 2, 1, 2, 2] { path = paths.enter(path, site, relay) }
  expect paths.describe(path, 11) == "main:2 > ... > relay:12 > ... > relay:13 > relay:11"
  expect paths.nodes.size == 4
}

test "the last writer can be given out, and none after it" {
  var paths = sample_paths()
  paths.next_writer = max_writer - 1
  direct = paths.enter(root, 1, leaf)
  expect paths.describe_writer(max_writer) == paths.describe(direct, 22)
  in_relay = paths.enter(root, 0, relay)
  expect paths.enter(in_relay, 0, leaf) fails TooManyPaths {}
}

test "a path takes no memory for the calls that it hasn't made" {
  functions = [
    Function { name: "main", entry: 0, call_lines: [1, 2] },
    Function { name: "dispatch", entry: 0, call_lines: List.filled_by(1000, site => 10 + site) },
  ]
  var paths = CallPaths(functions, main_function)
  _ = paths.enter(root, 0, 1)
  _ = paths.enter(root, 1, 1)
  expect paths.callees.size == 2
}
