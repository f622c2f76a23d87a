# Notes

## Rules that must always hold
1. An age on a known date gives me a range of birthdays, exact to the day.
2. If my entries and assumptions are true, every real wedding, birth and death is inside its range.
3. Every contradiction names entries that really cannot all be true, however many it takes.
4. Setting a source aside never erases its transcription, and never narrows a range, a wedding's included, even while ages at death disagree.
5. What I typed is kept as I typed it, and is in grid.json when I quit. Whenever it can't be saved, I'm told.
6. A save never destroys a grid.json that it finds something else has changed.
7. Exporting never changes a saved grid.
8. Whatever I add, rename or remove, a clue about a marriage limits only the one marriage, or spouse, that it fits. It never fits a name that it matches only inside a word or a number.
9. A baptism always rules out a later birth and an earlier death. If the birth is stated, no limit or contradiction rests on the assumed time to the baptism.
10. No key pressed with Alt closes a form or changes the grid.

## Other rules
Neither SPEC.md nor README.md gives these.

### Dates
- Every date is Gregorian. Julian and Old Style dates have to be converted before they're entered.
- A year has four digits. A date that could mean two things, such as `3/4/1851` or `1810-11`, is refused.
- A document may tell of a later day, as a family Bible does, so `died 1870` in a source of 1851 is accepted.
- `alive`, `deceased` and `by` include the date itself, and `before` and `after` don't. `by` a span means by its end.
- A baptism or a burial whose date is vague, or is widened by a tolerance, takes its most generous day for each end of each range.

### Ages
- An age is under 1,000 years. One that could mean two things, such as `40th year`, is refused.
- `over 21` includes 21. `full age` and `minor` can stand wherever `over 21` and `under 21` can.
- Someone born on 29 February turns a year older on 1 March in other years. Likewise, months of age, or of an assumption, that would end on a missing day end on the first of the next month.
- An `m` joined to a number means months only after years, as in `72Y 3M`, or if it's a small letter and the number is under 24. So `18m` is 18 months, and `18M`, `18 m` and `40m` are refused. `mo` always means months.
- A number of months is one word, as in `23` or `twenty-three`. `twenty three months` is refused, since it could mean twenty years and three months.
- A bare number at the start of a span of ages is in the first unit after it, so `1 to 18 months` starts at a month, and `2 to 3 years 6 months` at two years.
- The advice to write an age in months is given wherever a number comes before `day`, `week` or `wk` in text that isn't a clue, except for a trade, as in `40 day labourer`.
- An age at death carries a limit at most one day past the days that its own entry allows, which is enough to show a `conflict`. One that's too great for any life, or too small for a parent or a spouse, is a contradiction, and that end of it gives only its entry's own limits.

### Notes
- A note that could be part of the word or number that it touches is refused, as in `4[0]`, `4[?]` or `seven[teen]`. Words may touch a number, as in `40[widow]`.
- A note that's only a unit is refused after either end of a span of ages, unless that end has a unit of its own, so `2 [weeks] to 3 months` is refused. It can be missed if an earlier note parts years from an `M` for months, so `2y [sic] 3M to 5 [weeks]` runs to 5 years.

### People and sources
- Sources stand in the order of their dates, and are cited by their column's number.
- People with the same name get a number after it, even if they differ in capitals or spacing.
- `m`, `f`, `M` and `/` list first those whose whole name is what was typed, ignoring capitals and spacing, and then the other matches, each in row order. A name with its number, such as `John #2`, counts as whole.
- The last 100 changes can be undone, until the program is closed.

### Assumptions
- Assumptions that no parent could meet are refused.
- If a saved grid gives no youngest age at marriage, and its longest life is under 14 years, that age starts as the longest life.

### Parents and marriages
- Nobody can be their own parent, or both parents of a child. One person may be a mother to one child and a father to another.
- Anyone may have several spouses, each once, and they're listed in row order. In the list of `M`, `Enter` with nothing typed changes nothing.
- Links and marriages belong to no source. A marriage goes when a spouse is removed.
- A marriage that's impossible whatever the dates is reported with the links that make it so, and the clues about it still give their own limits. A child limits a wedding only while both of its links carry limits.
- A spouse's name comes before the date or at the end of the clue. All that's between its round brackets is the name, even a `;` or a `[`, since names can have those. Letters and digits of any script make up its words, and an accent is part of its letter.
- A clue with no name fits every spouse. What a clue fits goes by today's names and marriages, so it can come to fit another spouse.

### Contradictions
- A contradiction doesn't stop limits from being carried. A range whose ends cross shows as `conflict`, and one that rests on a disputed entry gets a `?`. So an entry can be named because it disagrees with what two others give together, even if those two also disagree.
- Not every pair that disagrees is listed. Each entry that disagrees is listed against the one that it disagrees with most.

### Files
- Only one window can have a grid open. A grid.json that can't be read stops the program from starting, and is never written over. If a save fails, a warning stays up and it's tried again.
- If grid.json can't be opened to compare it, or can't be copied, the save fails without writing.
- A change that was undone still counts as a change, so that window looks at grid.json again when it closes.
- A `KEPT AS` warning stays up until the program is closed, for the latest three files. Every kept file's name is then printed.
- An export is refused if a symbolic link would have it make a grid.json or a grid.other-N.json that's missing. A reasoning.txt that's a hard link to a grid is replaced by a file of its own.
- A saved entry that can't be read, as when an earlier version accepted it, doesn't stop the grid from opening. It's marked `?`, and the screen and the export say `NOT READ` until it's corrected.
