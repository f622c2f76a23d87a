import ./helpers { link, source }

test "the report has the assumptions, the sources, the contradictions and every person" {
  var family = Grid.new()
  link(edit family, "Bo", :mother, "Ann")
  source(edit family, "Census", "30 Mar 1851", [("Bo", "30"), ("Ann", "40")], 12)
  source(edit family, "Letter", "1900", [("Ann", "born 1790 [so Gran said]")])
  family.set_aside(1, true)
  lines = text(family, Findings.of(family))
  expected = each(
    "  A mother is 14 to 50 years older than her child, and is alive on the day of the birth.",
    "  A father is 14 to 80 years older than his child, and dies no more than 10 months before the birth.",
    "  A life lasts at most 110 years.",
    "  [1] Census (30 Mar 1851, ±1 year): 2 entries, named in 1 contradiction.",
    "  [2] Letter (1900): 1 entry, set aside.",
    "CONTRADICTION 1: Bo in [1] Census doesn't fit Ann in [1] Census",
    "PERSON: Bo",
    "PERSON: Ann",
    `    [2] Letter (1900): "born 1790 [so Gran said]". Set aside.`,
  )
  expect lines.lines().has(expected)
}

test "a name can't send commands to a terminal, or forge a line" {
  var family = Grid.new()
  source(edit family, "Roll\x1b[2J", "1851", [("Ann\nPERSON: Bo", "40")])
  written = text(family, Findings.of(family))
  expect not written.contains("\x1b") and not written.contains("\nPERSON: Bo")
}
