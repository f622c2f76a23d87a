import ./assumptions { Assumptions }
import ./grid { Grid }
import ./helpers { link, marry, only_argument, source }

test "an age at death that's too small is set against whatever needs the longest life" {
  // A mother is at least 14, so the last is a tie.
  (age, youngest_spouse, is_marriage) = each((13, 18, true), (11, 12, false), (13, 14, true))
  var family = Grid.new()
  marry(edit family, "Ann", "Tom")
  link(edit family, "Bo", :mother, "Ann")
  source(edit family, "Stone", "1900", [("Ann", "died 1883 aged {age}")])
  family.assume(Assumptions { youngest_spouse })
  argument = only_argument(family)
  expect argument.contains("Ann married Tom") == is_marriage
  expect argument.contains("Ann is the mother of Bo") != is_marriage
}

test "the premises may come in any order" {
  var family = Grid.new()
  marry(edit family, "Ann", "Tom")
  link(edit family, "Ann", :mother, "Mary")
  premises = premise.premises(family.people, family.assumptions)
  expect Lifespans.assumed(premises.reversed(), family.assumptions)
    == Lifespans.assumed(premises, family.assumptions)
}
