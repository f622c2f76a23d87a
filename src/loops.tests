import ./grid { Grid, PersonId, Role }

// Each link is a child, a role and a parent.
fn untangled(links: [(Int, Role, Int)]) -> Untangled {
  var family = Grid.new()
  for _ in 0..9 { _ = family.add_person("Ann") }
  for (child, role, parent) in links { family.set_parent(PersonId(child), role, PersonId(parent)) }
  untangle(premise.premises(family.people, family.assumptions))
}

fn children(premises: [Premise]) -> List<Int> {
  var found = premises.flat_map(premise => premise.links()).map(link => Int(link.child)).sorted()
  found.dedup()
  found
}

test "the links that make someone their own ancestor are left out, and the rest are kept" {
  result =
    untangled([(1, :father, 2), (2, :father, 1), (3, :mother, 1), (4, :mother, 5), (5, :mother, 4)])
  expect result.loops.map(circle => children(circle)).sorted() == [[1, 2], [4, 5]]
  expect children(result.usable) == [3]
}

test "cousins may have a child" {
  links: List<(Int, Role, Int)> = [
    (2, :mother, 1),
    (3, :mother, 1),
    (4, :father, 2),
    (5, :father, 3),
    (6, :mother, 4),
    (6, :father, 5),
  ]
  expect untangled(links).loops.is_empty()
}

test "four generations don't fit in one mother's childbearing years, but three do" {
  line: List<(Int, Role, Int)> = [
    (2, :mother, 1),
    (3, :father, 2),
    (4, :father, 3),
    (9, :mother, 1),
  ]
  expect untangled(line + [(9, :father, 3)]).loops.is_empty()
  expect untangled(line + [(9, :father, 4)]).loops.size == 1
}
