// The page that ? opens.
import ./app { Page }
import ./reasoning { Line }

const text = """
  Keys
    arrows, h j k l   move (also Home, End, Page Up, Page Down)
    Enter             type the clues in a cell, or rename a person
    p  P              add a person, rename one
    s  S              add a source, change its title, date or tolerance
    m  f              choose the mother, the father
    M                 add a marriage, or remove one by choosing that spouse
    a                 change the assumptions
    x                 set the source aside, or bring it back
    w                 why: the reasoning behind this person's ranges
    c                 list the contradictions
    e                 export all the reasoning
    /                 find a person
    J  K              move the row down, up
    d or Delete       clear the cell
    D                 remove the source, or on a name, the person
    u  r              undo, redo
    q                 quit; every change is saved as it's made
    Alt-B, Alt-F      where you're typing, move back a word, or on a word
    Alt-D             delete the next word (Alt-Backspace, the one before)

  Clues
    40, aged forty, 40-44, 3 months    alive at that age on the source's date
    under 21, over 21                  over 21 includes 21
    minor, full age                    the same as those two
    under 1 month [3 weeks]            weeks and days are written in months
    alive, deceased                    on the source's date
    born 2 May 1810, died Mar 1880     also 1810, or 1810 to 1812
    born before 1812, died after 1860  also by 1860
    died 3 May 1880 aged 72            the age at death
    40; born in 1810 [widow]           two clues, and a note

  Baptisms and burials
    baptised, buried                   on the source's date
    baptised 3 May 1810, buried 1883   but not before, after or by a date
    baptised 3 May 1810 aged 5         the age that day
    buried aged 72                     the age at death
    baptized, christened               the same as baptised
    Press a to set the longest from birth to baptism, and from death to
    burial. An age at baptism replaces the first. Nor is the first applied
    to anyone who has a stated birth: born with a day, a month, a year or a
    span, in any source, even one that's set aside. Ages, entries that are
    NOT READ, and born before, after or by don't count.

  Marriages
    married 3 May 1830                 or any other date that born takes
    already married                    on or before the source's date
    widow, widower                     the spouse was dead by that date
    married (Ann) 1830, widower (Ann)  names one of several spouses
    Add the marriage with M first. A clue has to fit exactly one, by the
    spouse's whole name, or failing that by whole words of it, so (Ann)
    doesn't fit Hannah, nor (2) Mary #2. If a change leaves it fitting none
    or several, its entry is NOT READ until it fits again.
    Both spouses are alive at a wedding. Press a to set the youngest age at
    marriage, and the longest that a birth precedes the parents' wedding.
    The panel shows the weddings that it has room for, and w gives them all.

  What can be missed
    A tolerance widens stated dates and ages, and never an assumption or the
    source's own date. A vague date takes its most generous day for each
    limit, so an age at a baptism, or in a source, of 1851 can pass even if
    the person died that year before reaching it.
    Nothing is assumed between marriages, so two may overlap. widow doesn't
    say that she was alive, and sharing a child doesn't make a marriage.
    An entry that's NOT READ gives no limits, and nor do links and marriages
    that are reported as impossible. One contradiction can hide another.

  Marks
    1810–1811   the years of the range; the panel gives the days
    1810–1811?  the range rests on an entry that's disputed
    conflict    no day fits
    ! aged 40   a contradiction names this entry
    ? 40ish     this entry is NOT READ, and gives no limits
    2!          two contradictions name this source
  """

pub fn page() -> Page {
  lines = text.lines()
    .map(line => Line { text: line, tone: if line.starts_with(" ") { :plain } else { :heading } })
  Page { title: "Help", lines }
}
