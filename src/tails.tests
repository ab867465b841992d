type Label = Int where 0 <= it <= 1
type Length = Int where 1 <= it <= 20

// Most paths carry on from the one before, so that they get long. The others branch off anywhere.
fn tree(choices: [(Label, u8)]) -> List<Step> {
  var steps: List<Step> = [Step { label: 0, before: none }]
  for id, (label, choice) in choices {
    before = if choice % 4 == 3 { Int(choice) / 4 % (id + 1) } else { id }
    steps.push(Step { label, before: u32(before) })
  }

  steps
}

test "paths are alike just if their last labels are" (choices: List<(Label, u8)>, length: Length) {
  steps = tree(choices)
  var paths = List<List<Int>>()
  for step in steps {
    paths.push((step.before.map(before => copy paths[before]) else []) + [step.label])
  }

  expect first_alike(steps, length).map(first => some(Int(first))) == paths.map(path => {
    paths.find_where(other => other.last_items(length) == path.last_items(length))
  })
}

test "long paths are told apart by their length, up to the length that's compared" {
  length = each(1..70)
  chain = tree(List.filled(59, (0, u8(0))))
  expect first_alike(chain, length) == List.filled_by(60, id => u32(min(id, length - 1)))
  expect first_alike(chain, Int.max_value()) == List.filled_by(60, id => u32(id))
}
