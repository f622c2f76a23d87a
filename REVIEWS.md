# Reviews

## 8 January 2027, at 7210bf3
One bug, which needs an unusual folder. I saw no false contradiction, no panic, and no wrong range outside the gaps below.

### What I tried
- About 240,000 random families through `--export`, against a solver written for this review. They had every kind of clue, month ends, leap days, tolerances, late baptisms, sources set aside and changed assumptions. It differed only on families that had the vague dates of question 4.
- About 130 odd entries, odd names, pasted text, and an entry of 200,000 characters.
- On a terminal: changing earlier entries, removing and undoing, a second window, and 337 runs of random keys and window sizes. After each run, the saved grid gave the same export as `e` had.
- A grid.json that was cut short, empty, doubled, misspelt, replaced while open or reached through a link, and a folder that was moved while open.
- 5,000 people, with children above their parents, with a loop, and with 20,000 contradictions. The slowest export took 3 seconds.

### Bug
**`e` destroys the grid if reasoning.txt is a link to grid.json.**

    cp -r examples/hartley tmp/linked
    ln -s grid.json tmp/linked/reasoning.txt
    tmp/main tmp/linked             # press e, then q
    tmp/main tmp/linked --export

- Right answer: the grid still opens. An export should never erase transcriptions, and rule 6 in NOTES.md says that what was typed is kept.
- What it did: it wrote the reasoning over grid.json, kept no copy, gave no warning and exited with 0. The last command says `can't read grid.json: must be JSON, but has a syntax error at byte 0`.

### For the owner to decide
README.md and NOTES.md allow each of these, but each could hurt a user.

1. **Should quitting check that grid.json still has my work?** Add Zed, let a sync put the older grid.json back, and press `q`. Zed is then in no file, though he was on the screen, and nothing says so. The file is only compared when there's another change to save.
2. **Should any part of a name be enough to pick a spouse?** Tom's wives are Mary #2 and then Mary #3. `married (2) 1840`, a usual way to write a second marriage, dates his wedding to the first, Mary #2. And if his only marriage is to Hannah, `widower (Ann)` gives Hannah a latest day of death, even with an Ann in the grid. Neither is flagged, though the details name the spouse.
3. **Should a birth that's set aside still excuse a baptism?** This is the open question in NOTES.md. Ann has `baptised` on 3 May 1810, `60` on 30 Mar 1851, and an impossible `born 1850` in a source that's set aside. No contradiction is listed, though she was baptised at 19. Only `w` and the export show that the rejected source is the reason.
4. **Should an age on a vague date be held to one day?** `aged 40` in a source of 1851 passes beside `born 1 Dec 1811; died 1 Feb 1851`. So does `baptised 1810 aged 5` beside `born 1 Dec 1805; died 1 Feb 1810`. README.md and the help warn of this, but the export just says "There are no contradictions."
5. **Should `buried; aged 72` be refused?** In a register of 5 May 1883, the semicolon makes her alive that day, so her death is given as exactly 5 May 1883. `buried aged 72` allows the month before.
6. **Should a widow have to outlive her husband?** `widow` in 1851 passes, though she died in 1840 and he in 1845.
