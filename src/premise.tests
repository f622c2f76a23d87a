test "each link takes the assumptions for its role" {
  var family = grid.Grid.new()
  child = family.add_person("Bo")
  mother = Link { child, parent: family.add_person("Ann"), role: :mother }
  father = Link { child, parent: family.add_person("Tom"), role: :father }
  family.set_parent(child, :mother, mother.parent)
  family.set_parent(child, :father, father.parent)

  found = premises(family.people, Assumptions {})
  expect found.count(premise => premise.links().is_empty()) == 6
  expect found.filter(premise => not premise.links().is_empty()) == [
    :youngest_parent(mother, 14),
    :oldest_parent(mother, 50),
    :living_parent(mother, 0),
    :youngest_parent(father, 14),
    :oldest_parent(father, 80),
    :living_parent(father, 10),
  ]
}
