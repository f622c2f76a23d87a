// These tests type into the whole interface, with no terminal.
import ./grid { Grid }
import ./grid_file
import ./helpers { exported }

const up = "\x1b[A"
const down = "\x1b[B"
const escape = "\x1b"
const clear_field = "\x15"

type Desk { app: App, session: ui.Session }

fn Desk.new(size: (Int, Int) = (80, 24)) -> Desk {
  Desk { app: App.new(Grid.new()), session: ui.Session.new(size) }
}

fn Desk.frame(edit self) -> tui.Frame {
  saver = Saver.new(@app, none)
  @session.render((edit provider) => with ui.View = edit provider { show(edit @app, saver) })
}

// Returns the screen after these keys.
fn Desk.press(edit self, keys: Str) -> ignorable Text {
  @session.send_keys(keys)
  @frame().text()
}

fn Desk.names(self) -> List<Text> { @app.grid.people.map((_, person) => person.name) }

fn Desk.titles(self) -> List<Text> { @app.grid.sources.map(source => source.title) }

fn Desk.parents(self) -> List<Text> {
  child = @app.grid.people.value_at(@app.row)
  [child.mother, child.father].map(parent => parent.map(id => @app.grid.label(id)) else "?")
}

fn Desk.spouses(self) -> List<Text> {
  @app.grid.spouses(@app.grid.people.key_at(@app.row)).map(id => @app.grid.label(id))
}

fn Desk.choices(self) -> List<Text> {
  some(:picker(picker)) = @app.dialog else panic("no picker is open")
  picker.choices(@app.grid.value).map(choice => picker.choice_text(@app.grid.value, choice))
}

// Returns the keys that fill in the form of assumptions.
fn assume(numbers: Str) -> Text {
  "a" + numbers.words().map(number => "{clear_field}{number}\r").join("")
}

// Bo is 30 in one census and 45 ten years later, and Ann is his mother.
const disagreement =
  "pBo\rmAnn\rsCensus A\r30 Mar 1851\r\r\raged 30\rsCensus B\r7 Apr 1861\r\r\raged 45\r"

const hartleys = "pMary Ann Hartley\rpAnn Hartley\rpTom\r"

// ## People and sources

test "people are added and renamed" {
  var desk = Desk.new()
  desk.press("pAnn\rp  Bo \r{up}\r Hart\r")
  expect desk.names() == ["Ann Hart", "Bo"]
}

test "namesakes are numbered, and can be found" {
  var desk = Desk.new()
  expect desk.press("pJohn\rpJohn\rpAnn\r").contains("John #2")
  desk.press("/john #2\r")
  expect desk.app.row == 1
  desk.press("/nobody\r")
  expect desk.app.row == 1 and not desk.press("Pny\r").contains("#")
}

test "a typed number, or an accent that's pasted another way, doesn't make two people look alike" {
  expect Desk.new().press("pJohn\rpJohn\rpJohn #2\r").contains("John #2 #3")
  expect Desk.new().press("pZo\u{eb}\rpZoe\u{308}\r").contains("Zo\u{eb} #1")
}

test "a row moves with its entries, and stops at the edge" {
  var desk = Desk.new()
  expect desk.press(disagreement + "JJ").contains(`"aged 45"`) and desk.names() == ["Ann", "Bo"]
}

test "a removed person leaves no entry or link for a newcomer to inherit" {
  var desk = Desk.new()
  desk.press(disagreement + "j\r60\rhhDypCy\r")
  expect desk.names() == ["Bo", "Cy"] and desk.app.grid.sources[1].entries.size == 1
  desk.press("k")
  expect desk.parents() == ["?", "?"]
}

test "sources stand in the order of their dates, and keep their entries when they move" {
  var desk = Desk.new()
  desk.press("pAnn\rsCensus\r30 Mar 1851\r2\r\raged forty\rsWill\r1840\r\r")
  expect desk.titles() == ["Will", "Census"] and desk.app.column == 1

  screen = desk.press("lS\r{clear_field}1831\r\r")
  expect desk.titles() == ["Census", "Will"] and desk.app.column == 1
  expect screen.contains("aged forty") and screen.contains("±2 years")
}

test "a source needs a title, a date and a tolerance that can be read" {
  expect Desk.new().press("s\r1851\r\r").contains("needs a title")
  expect Desk.new().press("sCensus\r31 Apr 1851\r\r").contains("Write a real date")
  expect Desk.new().press("sCensus\r1851\r-1\r").contains("Write a tolerance")
}

test "a source that's set aside still shows what it says" {
  var desk = Desk.new()
  desk.press("pAnn\rsCensus\r1851\r\r\raged forty\r")
  before = desk.app.grid.value
  screen = desk.press("x")
  expect screen.contains("set aside") and screen.contains("aged forty")
  expect not desk.press("x").contains("set aside") and desk.app.grid.value == before
}

test "a source is removed only after y" {
  var desk = Desk.new()
  expect desk.press(disagreement + "D").contains("Remove the source [2] Census B")
  desk.press("\rn")
  expect desk.titles() == ["Census A", "Census B"]
  desk.press("Dy")
  expect desk.titles() == ["Census A"] and desk.app.column == 1
}

// ## Parents, spouses and the lists of names

test "a parent is chosen by part of a name, added on the spot, or taken away" {
  var desk = Desk.new()
  desk.press("pÉlise Hart\rpBo\rméli\rfTom\r")
  expect desk.parents() == ["Élise Hart", "Tom"] and desk.names() == ["Élise Hart", "Bo", "Tom"]
  desk.press("m\rf{down}\r")
  expect desk.parents() == ["Élise Hart", "?"]
}

test "nobody is their own parent, or both parents of a child" {
  var desk = Desk.new()
  expect desk.press("pAnn\rpBo\rmAnn\rfAnn\r").contains("can't be both parents")
  desk.press("fBo\r")
  expect desk.parents() == ["Ann", "Bo #3"]
}

test "M adds a marriage, or removes it if that spouse is chosen again" {
  var desk = Desk.new()
  desk.press(hartleys + "Mann hartley\rMTom\rM\r")
  expect desk.spouses() == ["Ann Hartley", "Tom #4"]
  desk.press("kM")
  expect desk.choices()
    == ["(no change)", "Remove the marriage to Tom #3", "Mary Ann Hartley", "Tom #4"]
  expect desk.press("{down}\r").contains("The marriage is removed.") and desk.spouses() == []
  desk.press("j")
  expect desk.spouses() == ["Tom #4"]
  desk.press("u")
  expect desk.spouses() == ["Tom #3"]
}

test "a whole name is listed above a longer one, and Enter picks it" {
  offer = `Add "ann hartley" as a new person`
  var desk = Desk.new()
  desk.press(hartleys + "mann")
  expect desk.choices()[0] == "Mary Ann Hartley"
  desk.press(" hartley")
  expect desk.choices() == ["Ann Hartley", "Mary Ann Hartley", offer]
  desk.press("\r")
  expect desk.parents() == ["Ann Hartley", "?"]
  desk.press("pAnn Hartley\rkmann hartley")
  expect desk.choices() == ["Ann Hartley #2", "Ann Hartley #4", "Mary Ann Hartley", offer]
}

test "a whole name comes first for a father, and when finding a person" {
  var desk = Desk.new()
  desk.press(hartleys + "fAnn Hartley\r")
  expect desk.parents() == ["?", "Ann Hartley"]
  desk.press("/ ANN  hartley \r")
  expect desk.app.row == 1
}

test "the lists match any part of a name" {
  var desk = Desk.new()
  desk.press("pHannah Lee\rpAnn Lee\rpTom\r{each("m", "f", "M", "/")}ann")
  expect desk.choices()[..2] == ["Hannah Lee", "Ann Lee"]
}

test "a name that was pasted with a no-break space is found by typing it" {
  var desk = Desk.new()
  desk.press("pAnn\u{a0}Hart\rpBo\rmAnn Hart\r")
  expect desk.parents() == ["Ann\u{a0}Hart", "?"]
}

// ## Forms

test "a form that's refused says why and stays open, and Esc changes nothing" {
  var desk = Desk.new()
  expect desk.press("pAnn\r\r{clear_field}\r").contains("A person needs a name.")
  desk.press(escape)
  expect desk.app.dialog is none and desk.names() == ["Ann"]
}

test "a transcription that's refused stays in its form, to be corrected" {
  var desk = Desk.new()
  screen = desk.press("pAnn\rsCensus\r1851\r\r\r40 widow\r")
  expect screen.contains("isn't a clue") and desk.app.grid.sources[0].entries.is_empty()
  expect desk.press("{"\x7f".repeat(5)}[widow]\r").contains("40 [widow]")
  expect not desk.press("\r{clear_field}\r").contains("40")
}

test "a register's clue that's refused says why, and changes nothing" {
  (moves, text, reason) = each(
    ("", "married", "or else write already married"),
    ("", "married before 1830 to 1832", "one date"),
    ("", "baptised before 1810", "can't be before, after or by"),
    ("", "widow (Bo)", `"Bo" fits no spouse of Ann`),
    ("k", "widow", "Bo has no marriage"),
  )
  var desk = Desk.new()
  desk.press("pBo\rpAnn\rMThomas\rsCensus\r1851\r\r\r40\r")
  before = desk.app.grid.value
  expect desk.press("{moves}\r{clear_field}{text}\r").contains(reason)
  expect desk.app.grid.value == before
}

test "Alt moves and deletes by a word in a form" {
  (back, on) = each(("\x1bb", "\x1bf"), ("\x1b[1;3D", "\x1b[1;3C"))
  var desk = Desk.new()
  desk.press("pMary Ann Lee Hart\x1b\x7f{back.repeat(3)}{on}\x1bd\r")
  expect desk.names() == ["Mary Lee"]
}

// ## Assumptions

test "each assumption can be changed, and the form shows them again" {
  var desk = Desk.new()
  desk.press(assume("15 45 18 70 99 9 6 2 16 3") + "a" + down.repeat(9) + "\r")
  assumed = desk.app.grid.assumptions
  expect desk.app.dialog is none
  expect (assumed.mother.youngest, assumed.mother.oldest) == (15, 45)
  expect (assumed.father.youngest, assumed.father.oldest) == (18, 70)
  expect (assumed.longest_life, assumed.after_fathers_death) == (99, 9)
  expect (assumed.delays.baptism, assumed.delays.burial) == (6, 2)
  expect (assumed.youngest_spouse, assumed.before_wedding) == (16, 3)
}

test "assumptions that nobody could meet are refused" {
  expect Desk.new().press(assume("46 45 18 70 99 9 6 2 16 3")).contains("older than the oldest")
  expect Desk.new().press(assume("15 45 0 70 99 9 6 2 16 3")).contains("at least a year older")
  expect Desk.new().press(assume("15 45 18 70 17 9 6 2 16 3")).contains("too short")
  expect Desk.new().press(assume("15 45 18 70 1000 9 6 2 16 3")).contains("below 1000")
}

test "of several assumptions that aren't numbers, the topmost is named" {
  expect Desk.new()
    .press(assume("15 45 18 70 x x 6 2 x 3"))
    .contains("Longest life, in years: write")
}

test "the youngest age at marriage is no more than the longest life" {
  var desk = Desk.new()
  expect desk.press(assume("14 50 14 80 110 10 12 1 111 0")).contains("more than the longest life")
  expect desk.app.grid.value == Grid.new()
  age = each(0, 110)
  desk.press(escape)
  desk.press(assume("14 50 14 80 110 10 12 1 {age} 0"))
  expect desk.app.grid.assumptions.youngest_spouse == age
}

// ## Entries that are NOT READ

const ann_aged_40 = "pAnn\rsCensus\r1851\r\r\raged 40\r"

// Puts a text that can't be read in place of her age, by way of the saved file, and expects it to
// give no limits. Returns the screen, with the cursor on that entry.
fn Desk.plant_unread(edit self, text: Str) -> Text {
  @app = App.new(grid_file.decode(grid_file.encode(@app.grid.value).replace("aged 40", text)))
  screen = @press("l")
  expect screen.contains("NOT READ: 1 entry")
  expect screen.contains("Born: at any time") and screen.contains("Died: at any time")
  screen
}

test "a saved entry that can't be read is flagged on the screen and in the export until corrected" {
  var desk = Desk.new()
  desk.press(ann_aged_40)
  expect desk.plant_unread("40ish").contains("? 40ish")
  written = exported(desk.app.grid.value)
  expect written.contains("1 entry (1 NOT READ)")
  expect written.contains(`By itself: NOT READ. "40ish" isn't a clue.`)

  corrected = desk.press("\r{clear_field}40\r")
  expect corrected.contains("1810–1811") and not corrected.contains("NOT READ")
}

test "before or after a span leaves the cell as it was, and is NOT READ if it's already saved" {
  text = each("born before 1810 to 1812", "died after 1860 to 1862")
  var desk = Desk.new()
  desk.press(ann_aged_40)
  saved = grid_file.encode(desk.app.grid.value)
  expect desk.press("\r{clear_field}{text}\r").contains("one date")
  expect grid_file.encode(desk.app.grid.value) == saved
  expect desk.plant_unread(text).contains("\"{text}\"")
}

test "the form says how to write 3 weeks, and a saved 3 [weeks] is NOT READ" {
  var desk = Desk.new()
  desk.press(ann_aged_40)
  expect desk.press("\r{clear_field}3 weeks\r").contains("under 1 month")
  expect desk.plant_unread("3 [weeks]").contains("? 3 [weeks]")
}

test "a clue is read only while it fits exactly one marriage" {
  var desk = Desk.new()
  dated = "Married Ann Lee: 3 May 1830"
  expect desk.press("pThomas\rMAnn Lee\rsBanns\r1830\r\r\rmarried 3 May 1830\r").contains(dated)
  unread = desk.press("MMary Ann Lee\r")
  expect unread.contains("NOT READ: 1 entry") and unread.contains("? married 3 May 1830")
  expect unread.count("Ann Lee: at any time") == 2 and unread.contains("has several spouses")
  expect desk.press("u").contains(dated) and not desk.press("").contains("NOT READ")
  expect desk.press("r") == unread

  expect desk.press("\r{clear_field}married (Lee) 3 May 1830\r")
    .contains(`"Lee" fits several spouses of Thomas: Ann Lee, Mary Ann Lee.`)
  named = desk.press("{clear_field}married (ann lee) 3 May 1830\r")
  expect named.contains(dated) and named.contains("Married Mary Ann Lee: 3 May 1734 to 3 May 1926")

  second = "married (Mary) 9 Jan 1840; widower (Ann Lee); full age"
  expect desk.press("sRegister\r9 Jan 1840\r\r\r{second}\r")
    .contains("Born: 9 Jan 1730 to 3 May 1816")
  expect desk.press("j").contains("Died: 3 May 1830 to 9 Jan 1840")
  expect desk.press("khx").contains("Born: 9 Jan 1730 to 9 Jan 1819")

  renamed = desk.press("jjP{clear_field}Polly Lee\rkkl")
  expect renamed.contains(`NOT READ. "Mary" fits no spouse of Thomas`)
    and renamed.contains("Born: at any time")
  written = exported(desk.app.grid.value)
  expect written.contains("\"{second}\"") and written.contains("(1 NOT READ)")
  expect grid_file.decode(grid_file.encode(desk.app.grid.value)) == desk.app.grid.value
}

test "a stated birth excuses a baptism only while its entry is there, and is read" {
  var desk = Desk.new()
  desk.press("pAnn\rMThomas\rsRegister\r3 May 1810\r\r\rbaptised\r")
  excused = desk.press("sBible\r1830\r\r\rborn 1 Feb 1805; married 1830\rh")
  expect excused.contains("Born: 1 Feb 1805  ")
  expect excused.contains("By itself: born on or before 3 May 1810; died on or after 3 May 1810")
  expect desk.press("w\x1b[F").contains("isn't applied, since [2] Bible")

  unread = desk.press("qMThomas\r")
  expect unread.contains("Born: 3 May 1809 to 3 May 1810")
  expect unread.contains("By itself: born 3 May 1809 to 3 May 1810;")
  expect exported(desk.app.grid.value).contains("(1 NOT READ)")
  expect desk.press("u").contains("Born: 1 Feb 1805  ")
  expect desk.press("ld").contains("Born: 3 May 1809 to 3 May 1810")
}

// ## The table and the panel

test "a long table scrolls to the cursor's row" {
  var desk = Desk.new()
  for number in 1..=50 { desk.press("pChild {number}\r") }
  expect desk.press("").contains("Child 50") and not desk.press("").contains("Child 10")
  expect desk.press("\x1b[5~".repeat(9)).contains("Child 1") and desk.app.row == 0
}

test "a wide table scrolls to the cursor's column" {
  var desk = Desk.new()
  for number in 10..30 { desk.press("sRoll {number}\r18{number}\r\r") }
  expect desk.press("").contains("Roll 29") and not desk.press("").contains("Roll 10")
  expect desk.press("\x1b[H").contains("Roll 10")
}

test "a wide screen shows the ranges to the day" {
  expect Desk.new((140, 24)).press(disagreement + "x").contains("31 Mar 1820–30 Mar 1821")
}

test "a range with one end shows the other as open" {
  var desk = Desk.new()
  screen = desk.press("pAnn\rsWill\r1860\r\r\rborn after 1800\r")
  expect screen.count("1801– ") == 2
  expect desk.press("\r{clear_field}deceased\r").count(" –1860") == 2
}

test "the panel gives the exact days, and what the cursor's entry says and disagrees with" {
  var desk = Desk.new()
  screen = desk.press(disagreement)
  expect screen.contains("Bo · mother Ann, father not known")
  expect screen.contains("no day fits: not before 31 Mar 1820, yet not after 7 Apr 1816")
  expect screen.contains("By itself: born 8 Apr 1815 to 7 Apr 1816; died on or after 7 Apr 1861")
  expect screen.contains("[1] Census A and [2] Census B disagree about Bo")
  expect desk.press("x").contains("Born: 31 Mar 1820 to 30 Mar 1821")
}

test "the panel shows the weddings that fit and counts the rest, and w gives them all" {
  var desk = Desk.new()
  desk.press("pTom\rsBible\r1900\r\r\rborn 1800\r")
  for name in ["Ann", "Bea", "Cis", "Dot"] { desk.press("M{name}\r") }
  expect desk.press("")
      .contains("Married {each("Ann", "Bea", "Cis", "Dot")}: 1 Jan 1814 to 31 Dec 1910")
    and not desk.press("").contains("more")

  screen = desk.press("MEve\r")
  expect screen.contains("Married Cis") and screen.contains("And 2 more spouses")
  expect screen.contains("By itself")
  expect desk.press("x").contains("And 3 more spouses")
    and desk.press("").contains("Press x to bring")
  expect desk.press("xw\x1b[F").contains("Married Eve: 1 Jan 1814 to 31 Dec 1910")
  expect desk.press("qj").contains("Married Tom: 1 Jan 1814 to 31 Dec 1910")
}

test "an empty or doubtful wedding is flagged, however long the spouse's name is" {
  var desk = Desk.new()
  desk.press(disagreement + "M{each("Jo", "Josephine Mary Elizabeth Featherstonehaugh")}\r")
  expect desk.press("").contains("31 Mar 1834 to 7 Apr 1926 (rests on a disputed entry)")
  expect desk.press("jj\rdied 1830\r")
    .contains("no day fits: not before 31 Mar 1834, yet not after 31 Dec 1830")
  expect desk.press("kk").contains("no day fits: not before 31 Mar 1834, yet not after 31 Dec 1830")
}

test "w explains a person's ranges" {
  var desk = Desk.new()
  expect desk.press(disagreement + "xjw").contains("Ann is the mother of Bo, and is assumed")
  expect not desk.press("q").contains("is assumed") and not desk.session.has_quit()
}

// ## Contradictions

test "entries that disagree are marked, and so are the ranges that rest on them" {
  var desk = Desk.new()
  screen = desk.press(disagreement)
  expect screen.contains(" 1 contradiction\n") and screen.count(" 1!") == 2
  expect screen.contains("conflict") and screen.contains("1770–1802?")
  expect screen.contains("! aged 30") and screen.contains("! aged 45")

  calm = desk.press("x")
  expect calm.contains("0 contradictions") and not calm.contains("!") and not calm.contains("07?")
  expect calm.contains("1820–1821") and calm.contains("1770–1807")
}

test "c argues each contradiction, and Enter goes to its entries in turn" {
  var desk = Desk.new()
  expect desk.press(disagreement + "jc").contains("But [2] Census B")
  desk.press("\r")
  expect (desk.app.row, desk.app.column) == (0, 1)
  desk.press("c\r")
  expect (desk.app.row, desk.app.column) == (0, 2)
  expect desk.press("xc").contains("Nothing in use disagrees.")
}

test "a contradiction of three entries marks them all, and Enter goes to each in turn" {
  var desk = Desk.new()
  desk.press("pAnn\rsA\r1900\r\r\rborn 1 Feb 1810\rsB\r1901\r\r\rdied 1883 aged 72\r")
  screen = desk.press("sC\r1902\r\r\rdied 1 Dec 1883\r")
  expect screen.contains(" 1 contradiction\n") and screen.count(" 1!") == 3
  expect screen.count("! born") == 1 and screen.count("! died") == 2
  expect screen.contains("[1] A, [2] B and [3] C disagree about Ann")
  for column in [1, 2, 3, 1] {
    expect desk.press("c").count(" says of Ann") == 3
    desk.press("\r")
    expect desk.app.column == column
  }
}

test "Enter on an impossible loop goes to someone in it" {
  var desk = Desk.new()
  expect desk.press("pBo\rmAnn\rjfBo\rpCy\rc").contains("The parents given for Bo, Ann")
  desk.press("\r")
  expect desk.app.row < 2
}

// ## Undo

test "each kind of change can be undone and redone" {
  var desk = Desk.new()
  desk.press(disagreement)
  before = grid_file.encode(desk.app.grid.value)
  desk.press(
    each(
      "d",
      "Dy",
      "hhDy",
      "x",
      "J",
      "fTom\r",
      "MTom\r",
      "\r; dead\r",
      assume("15 45 18 70 99 9 6 2 16 3"),
    )
  )
  after = grid_file.encode(desk.app.grid.value)
  expect after != before
  expect desk.press("u").contains("1 contradiction")
  expect grid_file.encode(desk.app.grid.value) == before
  desk.press("r")
  expect grid_file.encode(desk.app.grid.value) == after
}

test "a form that changes nothing isn't a step, and a new change ends redo" {
  var desk = Desk.new()
  desk.press("pAnn\rpBo\r\r\ru")
  expect desk.names() == ["Ann"]
  expect desk.press("pCy\rr").contains("nothing to redo")
}

test "the last hundred changes can be undone" {
  var desk = Desk.new()
  desk.press("pAnn\r".repeat(102))
  expect desk.press("u".repeat(101)).contains("nothing to undo") and desk.names().size == 2
}

// ## Keys and help

test "a key that has nothing to act on says so, until the next key" {
  var desk = Desk.new()
  expect desk.press("x").contains("Move to a source's column")
  expect not desk.press("j").contains("Move to a source's column")
}

test "the keys fit on one line, and ? lists the rest" {
  var desk = Desk.new()
  expect desk.press("").contains("? help  q quit")
  expect desk.press("?").contains("undo, redo") and desk.press("\x1b[F").contains("no day fits")
}

test "the help covers the registers' clues, and none of its lines has to wrap" {
  lines = help.page().lines
  word = each(
    "M  ",
    "christened",
    "buried",
    "already married",
    "widower (Ann)",
    "full age",
    "stated birth",
    "missed",
  )
  expect lines.any(line => line.text.contains(word))
  expect lines.all(line => tui.display_width(line.text) <= 75)
}

test "a screen of any size can be drawn, with any dialog open" (columns: u8, rows: u8, choice: u8) {
  dialogs: List<Str> = ["", "\r", "a", "m", "M", "w", "c", "?", "D"]
  var desk = Desk.new()
  desk.press(disagreement + dialogs[choice % dialogs.size])
  desk.session.resize((Int(columns), Int(rows)))
  _ = desk.frame()
}

test "whatever is pressed, the cursor stays in the grid and the grid can be saved" (
  is_empty: Bool,
  choices: List<u8>,
) {
  texts: List<Str> = ["Ann\r", "1851\r", "40\r", "2\r", "\r", escape, clear_field]
  var desk = Desk.new()
  desk.press(if is_empty { "" } else { disagreement })
  for choice in choices.first_items(60) {
    events = desk.session.active_events()
    if desk.app.dialog is some(:form(_) | :picker(_)) {
      desk.session.send_keys(texts[choice % texts.size])
    } else {
      desk.session.send_event(events[choice % events.size])
    }

    _ = desk.frame()
    grid = desk.app.grid.value
    expect (desk.app.person() is none) == grid.people.is_empty()
    expect desk.app.column <= grid.sources.size
    expect grid_file.decode(grid_file.encode(grid)) == grid
  }
}
