// The page that ? opens.
import ./app { Page }
import ./reasoning { Line }

const text = """
  Keys
    arrows, h j k l   move (also Home, End, Page Up, Page Down)
    Enter             type the clues in a cell, or rename a person
    p  P              add a person, rename one
    s  S              add a source, change its title, date or tolerance
    m  f              choose the mother, the father
    M                 add a marriage, or remove one by choosing that spouse
    a                 change the assumptions
    x                 set the source aside, or bring it back
    w                 why: the reasoning behind this person's ranges
    c                 list the contradictions
    e                 export all the reasoning
    /                 find a person
    J  K              move the row down, up
    d or Delete       clear the cell
    D                 remove the source, or on a name, the person
    u  r              undo, redo
    q                 quit; every change is saved as it's made

  Clues
    40, aged forty, 40-44, 3 months    alive at that age on the source's date
    under 21, over 21                  over 21 includes 21
    alive, deceased                    on the source's date
    born 2 May 1810, died Mar 1880     also 1810, or 1810 to 1812
    born before 1812, died after 1860  also by 1860
    died 3 May 1880 aged 72            the age at death
    40; born in 1810 [widow]           two clues, and a note

  Marks
    1810–1811   the years of the range; the panel gives the days
    1810–1811?  the range rests on an entry that's disputed
    conflict    no day fits
    ! aged 40   a contradiction names this entry
    ? 40ish     this saved entry can't be read, and gives no limits
    2!          two contradictions name this source
  """

pub fn page() -> Page {
  lines = text.lines()
    .map(line => Line { text: line, tone: if line.starts_with(" ") { :plain } else { :heading } })
  Page { title: "Help", lines }
}
