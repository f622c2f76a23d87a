import random { Rng }

// There are few words, so that names often repeat or hold one another.
fn some_name(edit rng: Rng) -> Text {
  words: List<Str> = ["Ann", "Anne", "Mary", "Hart"]
  List.filled_by(1 + rng.below(3), _ => words[rng.below(words.size)]).join(" ")
}

// The rows aren't in the order of their numbers.
fn some_people(edit rng: Rng) -> Grid {
  var family = Grid.new()
  for row in 0..25 {
    _ = family.add_person(some_name(edit rng))
    family.swap_rows(row, rng.below(row + 1))
  }

  family
}

test "whole names come first and then the other matches, each in row order" (seed: u64) {
  var rng = random.new(seed)
  (family, name) = (some_people(edit rng), some_name(edit rng))
  child = family.people.key_at(0)
  for purpose in [Purpose.find, :parent(child, :mother), :parent(child, :father), :spouse(child)] {
    var whole = List<Choice>(), partial = List<Choice>()
    for id, person in family.people {
      if not person.name.contains(name) or (id == child and purpose != :find) { continue }
      if person.name == name { whole.push(:person(id)) } else { partial.push(:person(id)) }
    }

    if purpose != :find { partial.push(:new_person) }
    typed = " {name.upper_ascii().replace(" ", "  ")} "
    expect Picker { purpose, typed }.choices(family) == whole + partial
  }
}

test "anyone is found first by typing what their row shows" (seed: u64) {
  var rng = random.new(seed)
  family = some_people(edit rng)
  for id, _ in family.people {
    expect Picker { purpose: :find, typed: family.label(id) }.choices(family)[0] == :person(id)
  }
}
