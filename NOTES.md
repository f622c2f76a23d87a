# Notes

## Open questions
- Should more notes after a bare age be refused? Only the units that you listed are, and only in the first note. So `3 [hours]`, `3 [w]`, `3 [weeks?]`, `3 [weeks, daughter]` and `3 [sic] [weeks]` are still 3 years.

## Rules that must always hold
1. An age on a known date gives me a range of birthdays, exact to the day.
2. If my entries and assumptions are true, every real wedding, birth and death is inside its range.
3. Every contradiction names entries that really cannot all be true, however many it takes.
4. Setting a source aside never narrows a range, a wedding's included, even while ages at death disagree.
5. Setting a source aside never erases its transcription.
6. What I typed is kept as I typed it, and I'm told if it couldn't be saved.
7. A save never destroys a grid.json that it finds something else has changed.
8. A clue about a marriage limits only the one marriage, or spouse, that it fits, whatever I add, rename or remove.
9. No limit or contradiction rests on the assumed time to the baptism of someone who has a stated birth.
10. A baptism always rules out a later birth and an earlier death.
11. No key pressed with Alt closes a form or changes the grid.
12. A clue never goes to a spouse whose name it matches only inside a word or a number.
13. When I quit, my changes are in grid.json, or I'm told that they aren't.
14. Exporting never changes a saved grid.

## Other rules
- Every date is Gregorian. Julian and Old Style dates have to be converted before they're entered.
- A document may tell of a later day, as a family Bible does, so `died 1870` in a source of 1851 is accepted.
- A tolerance widens the ages and dates that a source states, and leaves the assumptions and the document's own date alone. So `alive`, `deceased`, `already married`, `widow` and the day of an undated baptism or burial aren't widened.
- `over 21` includes 21. `full age` and `minor` can stand wherever `over 21` and `under 21` can.
- Someone born on 29 February turns a year older on 1 March in other years. Likewise, months of age, or of an assumption, that would end on a missing day end on the first of the next month.
- `alive`, `deceased` and `by` include the date itself. `before` and `after` don't, and they take one date, so `born before 1810 to 1812` is refused. `by` a span means by its end.
- Ages are in years or months, and under 1,000 years. The advice to write an age in months is given wherever a number comes before `day`, `week` or `wk` in text that isn't a clue, except for a trade, as in `40 day labourer`. Years have four digits. Text that could mean two things, such as `3/4/1851`, `1810-11` or `40th year`, is refused.
- An `m` joined to a number means months only after years, as in `72Y 3M`, or if it's a small letter and the number is under 24. So `18m` is 18 months, and `18M`, `18 m` and `40m` are refused. `mo` always means months.
- Notes give no limits. A note that's only a unit is refused after either end of a span of ages, unless that end has a unit of its own, so `2 [weeks] to 3 months` is refused. A note that could be part of the word or number that it touches is refused, as in `4[0]`, `4[?]` or `seven[teen]`. Words may touch a number, as in `40[widow]`.
- A number of months is one word, as in `23` or `twenty-three`. `twenty three months` is refused, since it could mean twenty years and three months.
- A bare number at the start of a span of ages is in the first unit after it, so `1 to 18 months` starts at a month, and `2 to 3 years 6 months` at two years.
- An age at death, widened by its source's tolerance, holds on the day that the person really died. So the death narrows the birth, the birth narrows the death, and those limits carry through the family.
- An age at death carries a limit at most one day past the days that its own entry allows, which is enough to show a `conflict`. One that's too great for any life, or too small for a parent, is a contradiction, and that end of it gives only its entry's own limits.
- Someone is alive at their baptism, and born at most the assumed time before it. An age in that clue is their age that day, and replaces the assumption. With no age, the baptism of someone who has a stated birth says only that they were alive that day.
- A stated birth is `born` with a day, a month, a year or a span, in any cell of that person's row, whatever its tolerance, and even if it's disputed or set aside. Ages and entries that are `NOT READ` don't count. Nor do `born before`, `born after` and `born by`, even if two of them give both ends.
- Someone dies on the day of their burial, or at most the assumed time before. An age in that clue is an age at death.
- A baptism or a burial with no date is on its source's date, and `before`, `after` and `by` are refused. A date that's vague, or that a tolerance widens, takes its most generous day for each end of each range.
- Any other age, in a source whose date isn't one exact day, takes the most generous day of that date for each end of each range. So does `alive` or `deceased`.
- The assumptions start as: a mother is 14 to 50 years older than her child, a father 14 to 80, a father dies at most 10 months before the birth, and a life lasts at most 110 years. Years run to the birthday, so 50 years and a day is too old. A mother is always alive on the day of the birth.
- The assumptions for registers start as: at most 12 months from birth to baptism, at most 1 month from death to burial, at least 14 years old at marriage, and a birth at most 0 months before the parents' wedding. The youngest age at marriage can't be more than the longest life, so in an older grid whose longest life is under 14 years, it starts as that.
- Assumptions that no parent could meet are refused. So is being one's own parent, or both parents of a child. One person may be a mother to one child and a father to another.
- Family links belong to no source. Links that can't all be true whatever the dates, as when someone is their own grandfather, are reported as a contradiction, and carry no limits until that's mended.
- Anyone may have several spouses, each once, but not themselves. Sharing a child doesn't make a marriage. `M` removes the marriage if the person chosen is already a spouse, and with nothing typed, `Enter` changes nothing. Spouses are listed in row order.
- Both spouses are alive and old enough at their wedding, and a child of both is born at most the assumed time before it. Nothing is assumed between one marriage and another.
- Marriages belong to no source, and go when a spouse is removed. One that's impossible whatever the dates is reported with the links that make it so, and none of them carries limits, though the clues about it still give their own. A child limits a wedding only while both of its links carry limits.
- `widow` and `widower` say only that the spouse was dead by the source's date, and not that this person was alive, or outlived them. `already married` includes the source's date. Plain `married` is refused.
- A spouse's name goes in round brackets, before the date or at the end of the clue. All that's between them is the name, even a `;` or a `[`, since names can have those. Spouses with that whole name fit, or failing any, those whose name, as it's shown with any number, has it as whole words. Letters and digits of any script count, and an accent is part of its letter. With no name, every spouse fits.
- A clue that doesn't fit exactly one marriage is refused. If a later change leaves it so, its whole entry is `NOT READ` until it fits again. What it fits goes by today's names and marriages, so it can come to fit another spouse.
- A contradiction doesn't stop limits from being carried. A range whose ends cross shows as `conflict`, and one that rests on a disputed entry gets a `?`. So an entry can be named because it disagrees with what two others give together, even if those two also disagree.
- Not every pair that disagrees is listed. Each entry that disagrees is listed against the one that it disagrees with most.
- Sources stand in the order of their dates, and are cited by their column's number. People with the same name get a number after it, even if they differ in capitals or spacing.
- `m`, `f`, `M` and `/` list first those whose whole name is what was typed, ignoring capitals and spacing, and then the other matches, each in row order. A name with its number, such as `John #2`, counts as whole.
- The last 100 changes can be undone, until the program is closed.
- Only one window can have a grid open. A grid.json that can't be read at the start is left alone. If a save fails, a warning stays up and it's tried again, and if it still fails at the end, the grid is printed.
- A change that was undone still counts as a change, so that window looks at grid.json again when it closes.
- A `KEPT AS` warning stays up until the program is closed, for the latest three files. Every kept file's name is then printed. If grid.json can't be opened to compare it, or can't be copied, it's left alone, and the save has failed.
- An export is also refused if a link would have it make a grid.json or a grid.other-N.json that's missing. A reasoning.txt that's a hard link to a grid is replaced, which leaves the grid as it was.
- A saved entry that can't be read, as when an earlier version accepted it, doesn't stop the grid from opening. It's kept as typed, marked `?`, and gives no limits. The screen and the export say `NOT READ` until it's corrected.
