# The Lying Chart Puppet

A puppet morphs your honest chart into a misleading one without changing a number, and his nose
measures each distortion. It's a page for a media studies class, written in Stet. Stet's pages are
experimental, and this one has been tried only in Chromium.

1. Choose some made-up figures, or **enter your own**: type them, paste two columns from a
   spreadsheet, or open a CSV file.
2. **Pick a claim**: soaring, collapsing or holding steady. He plays his tricks one at a time, and
   you can pause him. He waits while the tab is hidden.
3. **Pull the tricks off** by their cords, in any order, until the chart is honest again.
4. **Build your own lie** from the same tricks, and see whether it beats his.

Below the stage, one table shows what became of each record, and another has every combination he
tried, any of which you can watch. **Copy link** gives students the same figures and claim,
and while they build, their lie too.

    stet run --watch                  # serves the page
    stet prove --thorough             # proves the claims
    stet test --thorough --scripts    # runs the tests, some of them in Chromium
    stet release                      # writes the site to site/dist

## What's measured

- **The nose** is the distance between the two readings beside it, whichever is larger. The real one
  is of all the entered figures. The apparent one is of the marks now on the chart, by height for
  bars and by area for balloons. Both are rounded to a tenth of a percent.
- **For soaring, collapsing or no claim, they're changes:** from the first to the last, as a
  percentage of the first. So the first figure can't be 0.
- **For holding steady, they're variations:** the largest less the smallest, as a percentage of
  whichever is further from zero. They have no sign.
- **The darker marks** are the first and the last. For holding steady, while any trick is on, they're
  the largest and the smallest, and the earliest of each on a tie. So if all are equal, only the first
  is darker.
- **The strongest combination** has the biggest apparent rise, the biggest apparent fall, or for
  holding steady, the least apparent variation. A tie, to a tenth of a percent, goes to fewer tricks.
- **Only the crop and the running total hide records,** and each lists them. Cropping hides whole
  records, and a running total hides their own figures, unless it draws one as itself. So 5, −5, 3, 0,
  4 is drawn as 5, 0, 3, 3, 7, which hides the −5, the 0 and the 4. A mark that's drawn to scale isn't
  hidden, however small.

## What records are called

- **If any two records have the same date,** every record of that series is named by its date and its
  position, counting from 1, as in "Mon (#8)". That goes for the tags, the crop's menus and the table.
  Otherwise a record is named by its date alone.
- **Dates are the same if they read the same,** so "May 1" with two spaces repeats "May 1" with one.
  Invisible characters and how an accent was typed don't count either, but capitals do.
- **The chart's dates and caption,** the editor, saved figures and links never have positions.
- A crop's menu cuts a long name short while it's closed. Open, it has them all in full.

## Long lists on the tags

- **A tag that hides eight records or fewer** has a label for each, such as "m36: 136".
- **A tag that hides more** has a range for each stretch of hidden records, such as "m1 to m11: lowest
  60, highest 111". Those are its first and last records, and the lowest and highest figures that were
  entered for it, never running totals. If the two are equal, it ends "all 100". A stretch of one
  record keeps its label.
- **A stretch** is of records that are next to each other in the series, whatever their dates say. So
  a crop has one or two, and a running total starts a new one after each figure that it draws as itself.
- **Ranges** come in the order of the series, each on its own line, and in type no smaller than the
  tag's explanation. Dates and figures are written in full, as in the table. Long ones wrap, and the
  list never scrolls, so a total that keeps returning to zero makes a tall tag.
- **The crop's tag and the running total's** each go by their own count, in his show and in the
  students' lies. Both always give that count, and the table always has a row for every record.

## Building a lie

- **Build your own lie** appears once a claim is picked. It stops his show, and starts from the honest
  chart. Students mix the tricks in any order, and the tags hang in his. A trick that's pulled off
  keeps its setting until it's put back.
- **The crop** runs from the first record that they choose to the last. As his does, it has to hide
  something, keep at least three records and a third of the series, and not start on a 0. Any other
  choice leaves the chart alone, and says why. Fewer than four records can't be cropped.
- **The axis** starts exactly where they type, which can be any figure, with or without commas for
  thousands. Above 0 it's shortened, below 0 it's stretched, and 0 takes the trick off, tag and all.
  Its other end is chosen as his is, with one exception. If it starts below marks that are all
  negative, and is the right way up, it ends at or just above the highest mark, and not at 0.
- **The axis rests** unless every mark plots a number above its start, and the chart is then drawn
  without it. It still counts as a trick that's on, for the headline, the darker marks and the link.
- **An axis's tag,** his too, says that differences look bigger only if the trick makes the apparent
  change or variation bigger and neither smaller. The same goes for "smaller".
- **The verdict** says whether their chart is convincing, and whether its apparent reading beats, ties
  with or loses to his pick's, to a tenth of a percent. The number of tricks doesn't count.
- **Picking a claim, or Watch,** goes back to his show, and their lie waits as they left it. Opening
  other figures clears it, though opening the same ones again doesn't. It's never saved.
- **A link** that's copied while they build has the tricks that are on, and their settings. Opening it
  plays them in his order, and then they can be changed. If a setting would be refused, it's damaged.

## The rules, and how they're checked

Each rule has what's proved, for any figures that can be entered, and then where that proof stops.
What's said of a chart, its lists and the nose holds for the students' charts as well as his.

**The proofs stop short of the screen.** They cover the charts, lists and readings that the page works
out. It's only tested that the page draws and prints those, the nose included, and that each button,
cord and control does its own job. The proofs about what the page opens and saves also rest on Stet's
experimental model of a page.

**He never alters an entered value** (chart, act, show, shelf, app).
- Proved: each mark plots its record's value or the exact running total. Picking a claim, pausing,
  watching a combination, building a lie, and playing, pulling or putting back a trick all leave the
  figures on the stage as they were, and save nothing. Once the page has loaded, only the editor, the
  menu of figures and a link open other figures. Only the editor, Forget and its Undo change what's
  saved.
- Proved of the list of saved series: saving replaces only a series with the same title, and only if
  that very series is marked as given up. Forgetting one keeps the rest.
- Only tested: that what's typed or linked is read correctly, that a series is marked as given up only
  when you edit it or agree to replace it, and that the list gets into the browser's storage and back.
  A new function in show.stet needs its own claim that it keeps the figures.

**Removing every trick restores the original chart exactly** (chart, act).
- Proved: with no tricks on, the chart is the original, axis and all. It has a plain bar for every
  record, as tall as its value, and the darker marks are the first and the last. Pulling a trick off
  removes just that one, and putting it straight back gives the chart that was there before. The order
  of the tricks makes no difference.
- Only tested: that the drawing morphs all the way back.

**He picks the strongest of the combinations he tried** (rehearsal, act).
- Proved: none that he tried is stronger than his pick, a tie goes to fewer tricks, and he always tries
  the honest chart. With all of a combination's tricks on, his chart is the very one that he scored,
  so if he's left to finish, he ends on the strongest. He tries the axis upside down if, and only if,
  nothing that he tried the right way up is convincing. A crop that hides anything keeps at least
  three records and a third of the series. His notebook has all that he tried, strongest first.
- Only tested: that he tries every mix, that his crop is the best one, and that his pick is at the top
  of the notebook when there's a tie.

**Any trick that hides data lists precisely which records it hid** (chart, act, ranges).
- Proved: the crop lists just the records that have no mark. The running total lists just those whose
  marks show some other number. Both lists are in order, with no record lost or repeated. No other
  trick drops a record, changes its number or pushes it off the axis.
- Proved of the ranges: they cover just those same records, in order, and no two overlap or touch. A
  range's lowest and highest are the lowest and highest figures that were entered for its records.
- Only tested: that a tag changes to ranges just when it hides more than eight records.

**Every record can be told from every other** (series).
- Proved: no two records of a series have the same name. Either each name is just its date, or each is
  its date and its own position.
- Only tested: that there are positions just when dates read the same, and that the tags, the menus and
  the table give each record its own name.

**His nose grows with the gap** (measure, act, nose).
- Proved of the readings: the real and apparent ones are each right to the nearest tenth of a percent,
  and the darker marks are chosen as above.
- Proved of the gap: it's the distance between the two variations for holding steady, and otherwise
  between the two changes. It's zero just when his chart scores the same as the honest one, as it does
  with no tricks on. Rounding can hide no more than a tenth of a point.
- Proved of the nose: it has grown exactly when there's a gap, and a wider gap never gives a shorter
  nose. From 1 point to 10,000, twice the gap gives a longer one.
- Only tested: that the bars and balloons are drawn at the sizes that are measured, and which way an
  exact half is rounded.

**A student's chart depends only on the figures, the tricks that are on and their settings** (lie,
act, chart).
- Proved: the same figures, tricks and settings give the same chart, whatever steps led there. Choosing
  a crop or an axis's start leaves the other tricks that are on as they were. A crop is accepted
  exactly when it's within his limits, and one that's refused changes nothing. The axis starts at
  exactly the given figure if every mark is above it, and otherwise the chart is drawn without it.
- Proved: if their axis isn't resting or upside down, the tallest bar fills at least half of it.
- Only tested: reading the typed start, just where the axis ends, and what the tags promise.

**Their lie waits as they left it, and its link gives the same chart** (act).
- Proved: it comes back unchanged after one short visit to his show, in which a claim is picked, a
  combination is watched, and one trick of each is played. Replaying their tricks and settings on the
  same figures, as a link does, ends on the very same chart.
  It isn't proved to survive anything else in his show, such as pulling his cords.
- Only tested: that a trick that's off keeps its setting while others are changed, and that other
  figures clear the lie. So is the link itself: writing it, opening it or opening it again,
  refusing a damaged one, and the order in which its tricks play.

**The verdict agrees with the apparent reading and his notebook** (act).
- Proved: there's a verdict just while they build. Its scores are the apparent reading and the top
  one in his notebook. It's a tie just when those are equal, a win just when theirs is better for the
  claim, and convincing by the same rule as his. Nothing that they build changes his notebook or his
  pick.
- Only tested: how he reacts.

**No line of figures is skipped without a notice** (entry).
- Proved: when figures are accepted, there are as many records as rows, apart from a row that's
  reported as the heading. That can only be the first row, and never one with a digit, 0 to 9, in its
  first cell.
- Only tested: splitting the text into rows, that each record has its own row's date and figure, and
  which other first lines count as headings.

**Extreme figures don't overflow.** It's proved that working out his pick, the chart, the gap and the
nose's length never crashes. That the gap is in range for the nose is checked on every call. Laying
out and drawing such figures is only tested.

**His tricks on the axis do something** (axis).
- Proved of the axis by itself: a shortened one starts above zero if every mark is above 0.001. A
  stretched one starts further below the lowest mark than that is below the highest.
- Only tested: that his charts get those axes, and just where they start.

Everything else is at most tested, including the animation, the labels and what he says.

## Other things that you'll notice

- A series has 2 to 120 records, which are evenly spaced in the order given. A figure may be
  negative, and has up to three decimals and a size of up to 100 billion. Anything else is refused,
  and never rounded.
- A first line of two cells is a heading if its first cell has no digit, and its second either has no
  digit or begins with a letter from A to Z, in either case. It's skipped, and the page says so. Any
  other first line is a record, and if that lacks a plain number, the page suggests deleting it. So
  "Year, CO2" and "May, n/a" are skipped, "Year, 2015 prices" is refused, and "Month, 2026" is still a
  record.
- Figures are read the English way, with a point for decimals. The editor says so, and doesn't ask.
  So pasted from a German spreadsheet, "1.200" is 1.2 and "1,250" is 1250, and a typed "2019 81,2" is
  a 2 dated "2019 81".
- Two kinds of figure are refused as ambiguous, with advice: "1.200" between semicolons, and
  "Week 1,200". The second is read as 200 if there's a heading, or if a line such as "Week 2,95" shows
  that a bare comma ends the date.
- He first finds the one crop that best suits the claim, keeping at least three records and a third
  of the series. Then he tries every mix of that crop, a running total, a shortened or stretched axis
  and inflated symbols.
- A chart is convincing if it seems to rise or fall by half, or to stay within a tenth. If none of
  those mixes is, he tries them all again with the axis upside down.
- The remaining tricks are worked out afresh when one is pulled off, so the nose can grow when you
  expect it to shrink. Its ruler is compressed toward the far end.
- A crowded chart labels only some of its marks, but always the darker ones. It leaves clear space
  between its dates. The table below it has them all in full.
- The chart's dates are written in full if they all fit, going by a generous guess at their widths.
  Otherwise one of more than 14 characters loses its middle. Each number in it is kept whole or left
  out. A number is a run of digits, in any script, with any points and commas between them, so one
  that's spelled in letters can be cut like any other word.
- If that would make different dates look alike, they lose only the words that they all start or end
  with. They can then still be long, so fewer are drawn. One that's wider than the whole chart is
  squeezed to fit, and may be too narrow to read.
- Your figures are kept in your browser, one series for each title, and the page opens on the latest.
  Nothing is sent to a server. A link holds the figures themselves, and is the backup: a browser that's
  killed can lose the last minute's saves, and if its storage is damaged, the page opens with none and
  doesn't say why.
- A link plays from the start each time that it's followed, even in a tab that already has it open. So
  does a reload, until other figures are chosen. The warning about a damaged link stays until it's
  dismissed, or a good link opens.
- The page asks before it throws away what you've typed, or saves over figures other than the ones
  that you opened with Edit.

## Limits

- "Jan USD1,200" is read as 200, dated "Jan USD1".
- A table that's newest first, or has a "Total" row, is taken as given, without a warning.
- A date with a comma needs quotes when commas separate the columns, as in `"Jan 5, 2026", 450`.
- On a phone, an end bar's labels can reach over its neighbors.

## The code

It's all in site/src.

| Part | Files |
|-|-|
| Rules | series, tricks, axis, chart, ranges, measure, nose, rehearsal, lie, act, entry |
| Geometry and words | frame, drawing, script, samples |
| State | show, motion, shelf, link |
| Views | app, stage, puppet, picture, controls, workbench, tag, toolbar, editor, backstage |

The page uses Stet's look, data tables, dialogs, menus, toasts, file button and icons. It leaves out
data_table's grid for entering figures, because a paste there fills only the rows that already exist,
and a teacher needs to paste a series of any length. It also leaves out tabs, tooltips and shortcuts,
since a class watching a projector should see everything without pointing or pressing keys. The crop
uses two menus and a button in place of range_slider, whose thumbs show no dates, and would be hard to
set to one record in 120 on a phone.
