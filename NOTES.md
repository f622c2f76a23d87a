# Notes

## Open questions
- **What does a source's tolerance cover?** Here it widens the ages and dates that the source states about people. The document's own date is trusted, so `alive` and `deceased` aren't widened. A doubtful document date can be entered as a span, such as `1850 to 1852`.
- **Which calendar?** Every date is read as Gregorian. Julian and Old Style dates have to be converted before they're entered.
- **Does "over 21" include 21?** Here it does, since records mostly use it for "of full age", and the wider reading can't rule out the truth.

## Rules that must always hold
1. An age on a known date gives me a range of birthdays, exact to the day.
2. If my entries and assumptions are true, the real birth and death are inside the ranges.
3. Every contradiction names entries that really cannot all be true.
4. Setting a source aside never narrows a range.
5. Setting a source aside never erases its transcription.
6. What I typed is kept as I typed it, and I'm told if it couldn't be saved.
