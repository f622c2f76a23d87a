# Reviews

## 8 January 2027, at 7210bf3
One bug, which needs an unusual folder. I saw no false contradiction, no panic, and no wrong range outside the gaps below.

### What I tried
- About 240,000 random families through `--export`, against a solver written for this review. They had every kind of clue, month ends, leap days, tolerances, late baptisms, sources set aside and changed assumptions. It differed only on families that had the vague dates of question 4.
- About 130 odd entries, odd names, pasted text, and an entry of 200,000 characters.
- On a terminal: changing earlier entries, removing and undoing, a second window, and 337 runs of random keys and window sizes. After each run, the saved grid gave the same export as `e` had.
- A grid.json that was cut short, empty, doubled, misspelt, replaced while open or reached through a link, and a folder that was moved while open.
- 5,000 people, with children above their parents, with a loop, and with 20,000 contradictions. The slowest export took 3 seconds.

### Bug
**`e` destroys the grid if reasoning.txt is a link to grid.json.**

    cp -r examples/hartley tmp/linked
    ln -s grid.json tmp/linked/reasoning.txt
    tmp/main tmp/linked             # press e, then q
    tmp/main tmp/linked --export

- Right answer: the grid still opens. An export should never erase transcriptions, and rule 6 in NOTES.md says that what was typed is kept.
- What it did: it wrote the reasoning over grid.json, kept no copy, gave no warning and exited with 0. The last command says `can't read grid.json: must be JSON, but has a syntax error at byte 0`.

### For the owner to decide
README.md and NOTES.md allow each of these, but each could hurt a user.

1. **Should quitting check that grid.json still has my work?** Add Zed, let a sync put the older grid.json back, and press `q`. Zed is then in no file, though he was on the screen, and nothing says so. The file is only compared when there's another change to save.
2. **Should any part of a name be enough to pick a spouse?** Tom's wives are Mary #2 and then Mary #3. `married (2) 1840`, a usual way to write a second marriage, dates his wedding to the first, Mary #2. And if his only marriage is to Hannah, `widower (Ann)` gives Hannah a latest day of death, even with an Ann in the grid. Neither is flagged, though the details name the spouse.
3. **Should a birth that's set aside still excuse a baptism?** This is the open question in NOTES.md. Ann has `baptised` on 3 May 1810, `60` on 30 Mar 1851, and an impossible `born 1850` in a source that's set aside. No contradiction is listed, though she was baptised at 19. Only `w` and the export show that the rejected source is the reason.
4. **Should an age on a vague date be held to one day?** `aged 40` in a source of 1851 passes beside `born 1 Dec 1811; died 1 Feb 1851`. So does `baptised 1810 aged 5` beside `born 1 Dec 1805; died 1 Feb 1810`. README.md and the help warn of this, but the export just says "There are no contradictions."
5. **Should `buried; aged 72` be refused?** In a register of 5 May 1883, the semicolon makes her alive that day, so her death is given as exactly 5 May 1883. `buried aged 72` allows the month before.
6. **Should a widow have to outlive her husband?** `widow` in 1851 passes, though she died in 1840 and he in 1845.

## 8 January 2027, again, at 9a0625b
Two more bugs. The first can erase a transcription in ordinary use, and the second needs a rare slip in a large grid. The code hasn't changed since the review above, so its bug and its questions still stand.

### What I tried
- Editing keys in a form (Alt, Ctrl and function keys), pasted control characters, bytes that aren't UTF-8, and scrolling `w`, `c` and the help to their ends.
- Ctrl-Z and then a closed terminal, a folder deleted and made again, a disk that takes no writes, a dangling grid.other-1.json, and a reasoning.txt that links out of the folder. None of those lost anything.
- 12,000 small random families, heavy on ages at death, each compared with subsets of its own entries. Every contradiction came back from just the entries that it names, both entries of every disagreeing pair were marked, and no range without a `?` or `conflict` changed when the disputed sources were set aside.
- 5,286 people with 12,064 sources, and the same family with extreme assumptions and with up to 100 wrong fathers. The slowest of those exports took 3 seconds.

### Bugs
**1. Alt with a letter closes a form, and what's typed next runs as commands, which can erase other cells for good.**

Alt-B, Alt-F and Alt-D are the usual keys for moving and deleting by a word. Ctrl-U and Ctrl-W do work in the forms. In a fresh copy of examples/hartley:

    Right, Enter, Ctrl-U, "died 1840", Enter     corrects Thomas in the will
    Down, Down, Enter, Ctrl-U, "21"              starts on William's cell
    Alt-B, "under "                              to make it "under 21"

- Right answer: the form stays open, and no other cell changes. Rule 6 in NOTES.md says that what was typed is kept.
- What it did: the form closed, `u` undid the correction, and `d` cleared Thomas's cell. That was saved, and no message was left on the screen. Undo gives back only `already deceased`. Neither undo nor redo reaches `died 1840`.
- Likewise, Alt-D in a cell's form clears the whole saved entry. Alt-F, ` twenty` and Enter in William's cell adds a person called "twenty", and makes him William's father in place of Thomas, with no message.

**2. One wrong marriage can make an export take a minute, and a change that's waiting behind it is lost.**

John has `died 1600 to 1610 aged 27`, and is married by mistake to his daughter Mary, as could happen if she has her mother's name. Her 4,998 descendants have no entries.

    mkdir -p tmp/slow
    python3 - > tmp/slow/grid.json <<'END'
    import json
    people = [{"id": 1, "name": "John"}, {"id": 2, "name": "Mary", "father": 1}]
    people += [{"id": n, "name": f"P{n}", "mother": n // 2 + 1} for n in range(3, 5001)]
    stone = {"title": "Stone", "date": "1900", "tolerance_months": 0, "is_set_aside": False,
             "entries": [{"person": 1, "says": "died 1600 to 1610 aged 27"}]}
    print(json.dumps({"assumptions": {}, "people": people, "sources": [stone],
                      "marriages": [{"person": 1, "spouse": 2}]}))
    END
    time tmp/main tmp/slow --export > /dev/null

- Right answer: about half a second, as README.md gives for 5,000 people. That's what it takes with `aged 26`, with `aged 28`, or without the marriage.
- What it did: it listed the one contradiction, but took 60 seconds. With `died 1600 aged 27` it took 7, and with only 500 people, 6. On the screen, opening took 8 seconds, adding a person 15, and `e` froze it for 72.
- I typed `p`, `Zed`, Enter and `e` without a pause, and closed the frozen terminal 20 seconds later. Zed was never saved.
- In a similar grid where nearly everyone had a stated birth, the export took under 2 seconds.

### For the owner to decide
NOTES.md allows each of these, but each could hurt a user.

7. **Should the refusal of `3 weeks` advise square brackets?** It says "Put any other words in [square brackets]." Doing so gives `3 [weeks]`, which is accepted as 3 years: in a census of 30 Mar 1851, the baby was born 31 Mar 1847 to 30 Mar 1848. `buried aged 3 days` goes the same way. Only NOTES.md says to write `under 1 month`.
8. **Should an entry be marked when it agrees with each of the others?** A Bible has `born 1800`, a stone `died 1821 aged 21`, and a letter `died 1825 aged 25`. The Bible fits either, and only the deaths disagree. Yet a second contradiction says that all three "disagree about Ann", so the Bible is counted as a doubtful source.
9. **Should a clue move to another spouse without a warning?** This adds to question 2. Tom married Ann and Hannah, and has `widower (Ann)`. Remove the marriage to Ann, and the entry isn't `NOT READ`. It now says that Hannah was dead by then.
10. **Should a long name lose its number in the table?** At 80 columns, Elizabeth Hartley #1 and #2 are both `Elizabeth Hartl…`. Only the details tell them apart, so a clue can go in the wrong row.
