# The Lying Chart Puppet

This is a web page for a media studies class. A puppet morphs your honest chart into a misleading one
without changing a number, and his nose measures each distortion. Students pull his tricks off to
restore the chart, and then try to build a better lie than his.

A teacher needs only the next two sections. The rest is for looking up [the rules](#the-rules),
[the limits](#limits), [what's proved](#whats-proved-and-whats-only-tested) and [the code](#the-code).

## Serve the page

You need Stet, and node 22.15 or later. Run this in the project's folder, and open
http://127.0.0.1:8080.

    stet run --watch

For a class, run `stet release`. It writes the site to site/dist, which any web server can serve from
the top of its site.

## Run a lesson

1. Press **Enter your own**, paste these lines into **Records**, and press **Draw the chart**. You can
   also paste two columns from a spreadsheet or open a CSV file, and **Choose figures** has made-up ones.

   ```
   May, 120
   June, 145
   July, 138
   Aug, 130
   Sep, 150
   ```

2. Pick a claim for him to sell: Soaring, Collapsing or Holding steady. These figures rose by a quarter,
   so try **Collapsing**. He plays Cropped dates, Shortened axis and Inflated symbols, and hangs up a tag
   for each. The crop shows only June to Aug, and hides "May: 120" and "Sep: 150". The axis
   starts at 127. He ends on these readings:

   | Real change | Apparent change | Nose |
   |-|-|-|
   | +25% | −97.2% | 122.2 |

3. Have the class **Pull** the tricks off by their cords, in any order. Once all three are off, the
   chart is honest again, and the readings are +25%, +25% and 0.
4. Look below the stage. One table shows what became of each record. The other is his notebook, which
   has every combination he tried, and you can **Watch** any of them.
5. Press **Build your own lie**, and see whether the class can beat him with the same tricks.
   **Copy link** gives students the lesson on their own devices.

## The rules

### Entering figures

- A series has 2 to 120 records, each with a date and a figure.
- A figure may be negative, and has up to three decimals and a size of up to 100 billion. Anything else
  is refused, and never rounded. The first figure can't be 0, since change is a percentage of it.
- Figures are read the English way, with a point for decimals, and the editor says so.
- Two kinds of figure are refused as ambiguous, with advice: "1.200" between semicolons, and
  "Week 1,200". The second is read as 200 if there's a heading, or if a line such as "Week 2,95" shows
  that a bare comma ends the date.
- A first line of two cells is a heading if its first cell has no digit, and its second either has no
  digit or begins with a letter from A to Z, in either case. It's skipped, and the page says so. Any
  other first line is a record, and if that lacks a plain number, the page suggests deleting it. So
  "Year, CO2" and "May, n/a" are skipped, "Year, 2015 prices" is refused, and "Month, 2026" is a record.

### The readings and the nose

- The real reading is of all the entered figures. The apparent one is of the marks now on the chart, by
  height for bars and by area for balloons. Both are rounded to a tenth of a percent.
- For soaring, collapsing or no claim, the readings are **changes**. A change runs from the first to the
  last, as a percentage of the first.
- For holding steady, they're **variations**. A variation is the largest less the smallest, as a
  percentage of whichever is further from zero, and has no sign.
- The nose shows the distance between the two readings, whichever is larger. Its ruler is compressed
  toward the far end.
- The first and last marks are darker. For holding steady, while any trick is on, the largest and the
  smallest are darker instead, and the earliest of each on a tie. So if all are equal, only the first is.

### His show

- He first finds the one crop that best suits the claim. Then he tries every mix of that crop, a running
  total, a shortened or stretched axis and inflated symbols. If no mix is convincing, he tries them all
  again with the axis upside down.
- A chart is **convincing** if it seems to rise or fall by half, or to stay within a tenth, as the claim
  asks.
- He picks the **strongest** combination, which has the biggest apparent rise, the biggest apparent
  fall, or the least apparent variation. A tie, to a tenth of a percent, goes to fewer tricks.
- He plays his tricks one at a time. You can pause him, and he waits while the tab is hidden.

### The tricks, whoever plays them

- No trick alters an entered value, and pulling them all off restores the original chart exactly.
- When one is pulled off, the rest are worked out afresh. So the nose can grow when you expect it to
  shrink.
- A crop has to hide something, keep at least three records and a third of the series, and not start on
  a 0. So fewer than four records can't be cropped.
- An axis's tag says that differences look bigger only if the trick makes the apparent change or
  variation bigger, and neither smaller. The same goes for "smaller".
- Only the crop and the running total hide records. A crop hides whole records, and a running total
  hides their own figures, unless it draws one as itself. So 5, −5, 3, 0, 4 is drawn as 5, 0, 3, 3, 7,
  which hides the −5, the 0 and the 4. A mark that's drawn to scale isn't hidden, however small.

### Lists of hidden records

- The crop's tag and the running total's each give their own count, and go by it. The table always has a
  row for every record.
- A tag that hides eight records or fewer has a label for each, such as "m36: 136".
- A tag that hides more has a range for each stretch, such as "m1 to m11: lowest 60, highest 111". That
  gives its first and last records, and the lowest and highest figures that were entered for it, never
  running totals. If the two are equal, it ends "all 100". A stretch of one record keeps its label.
- A stretch is a run of hidden records that are next to each other in the series, whatever their dates
  say. So a crop has one or two, and a running total starts a new one after each figure that it draws as
  itself.
- Ranges come in the order of the series, each on its own line, in type no smaller than the tag's
  explanation. Their dates and figures are written in full. Long ones wrap, and the list never scrolls.

### Dates and labels

- The tags, the crop's menus and the table name a record by its date. If any date repeats, they name
  every record by its position too, counting from 1, as in "Mon (#8)". The chart's dates and caption,
  the editor, saved figures and links never have positions.
- Dates repeat if they read the same. Extra spaces, invisible characters and how an accent was typed
  make no difference, but capitals do.
- A crowded chart labels only some of its marks, but always the darker ones, and it leaves clear space
  between its dates. The table has them all in full.
- The chart's dates are written in full if they all fit. Otherwise one of more than 14 characters loses
  its middle, and each number in it is kept whole or left out. A number is a run of digits, in any
  script, with any points and commas between them.
- If that would make different dates look alike, they lose only the words that they all start or end
  with. They can then still be long, so fewer are drawn. One that's wider than the chart is squeezed.

### Building a lie

- **Build your own lie** appears once a claim is picked. It stops his show, and a new lie starts from
  the honest chart. Students mix the tricks in any order, and the tags hang in his order. A trick that's
  pulled off keeps its setting until it's put back.
- Their crop runs from the first record that they choose to the last. A choice that breaks the rule for
  crops leaves the chart alone, and the page says why.
- Their axis starts exactly where they type, which can be any figure, with or without commas for
  thousands. Above 0 it's shortened, below 0 it's stretched, and 0 takes the trick off, tag and all.
- Its other end is chosen as his is, with one exception. If it starts below marks that are all negative,
  and is the right way up, it ends at or just above the highest mark, and not at 0.
- Their axis **rests** unless every mark plots a number above its start, and the chart is then drawn
  without it. It still counts as a trick that's on, for the headline, the darker marks and the link.
- The **verdict** says whether their chart is convincing, and whether its apparent reading beats, ties
  with or loses to his pick's, to a tenth of a percent. The number of tricks doesn't count.
- Picking a claim or pressing Watch goes back to his show, and their lie waits as they left it. Opening
  other figures clears it, though opening the same ones again doesn't. It's never saved.

### Saving and links

- Your figures are kept in your browser, one series for each title, and the page opens on the latest.
  Nothing is sent to a server.
- The page asks before it throws away what you've typed, or saves over figures other than the ones that
  you opened with Edit.
- A link holds the figures themselves, and the claim. If it's copied while students build, it also holds
  the tricks that are on and their settings. Those play in his order, and can then be changed.
- A link plays from the start each time that it's followed, even in a tab that already has it open. So
  does a reload, until other figures are chosen.
- A link is damaged if it can't be read, or if one of its settings would be refused. The warning about
  it stays until it's dismissed, or a good link opens.

## Limits

**Some figures are misread or taken as given, with no warning.** The editor shows a count and a small
chart, but not the figures that it read, so check them in the table below the stage.

- The editor doesn't ask how figures are written. Pasted from a German spreadsheet, "1.200" is 1.2 and
  "1,250" is 1250. A typed "2019 81,2" is a 2 dated "2019 81".
- A thousands comma can cut a figure in two. "Jan USD1,200" is read as 200, dated "Jan USD1", and
  "Jan-1,200" is 200 too. So is "2019 1,200" under a heading, or "Feb 1,200" after "Jan,950".
- Records are evenly spaced in the order given. So a table that's newest first, has a "Total" row or has
  uneven dates can give a false "real" reading or a misleading "honest" chart.

**Some refusals are unhelpful.**

- A date with a comma needs quotes when commas separate the columns, as in `"Jan 5, 2026", 450`. Without
  them it's refused, with advice about thousands that doesn't fit.
- A file that's far too long is slow to be refused. One of 100,000 lines took 8 seconds.

**Some labels are hard to read.**

- Whether the chart's dates fit goes by a generous guess at their widths.
- A number that's spelled in letters can be cut like any other word.
- Two shortened dates can look alike if all that's left to tell them apart is an invisible character, or
  how an accent was typed.
- A date that's squeezed may be too narrow to read.
- On a phone, an end bar's labels can reach over its neighbors.
- A crop's menu cuts a long name short while it's closed. When it's open, it has them all in full.
- A running total that keeps returning to zero makes a tall tag, which can push later cords off the
  screen.

**Saved figures can be lost, so keep a link as your backup.** A browser that's killed can lose the last
minute's saves. If its storage is damaged, the page opens with none, and doesn't say why.

**The page has been tried only in Chromium,** and Stet's pages are experimental. Links have been
followed by click and by script, but not from a real address bar.

## What's proved and what's only tested

A proof holds for any figures that can be entered. What's said here of a chart, its lists and the nose
holds for the students' charts as well as his. Anything that isn't listed is at most tested, including
the animation, the labels and what he says.

**The proofs stop short of the screen.** They cover the charts, lists and readings that the page works
out. It's only tested that the page draws and prints those, the nose included, and that each button,
cord and control does its own job. The proofs about what the page opens and saves also rest on Stet's
experimental model of a page.

Under each heading, **the bullets are proved,** and the paragraph after them is only tested. A heading
names the files that have its proofs, and the first four are the rules of SPEC.md.

### He never alters an entered value (act/brief_proofs, act, chart, show, shelf, app)

- Each mark plots its record's value or the exact running total.
- Picking a claim, pausing, watching a combination, building a lie, and playing, pulling or putting back
  a trick all leave the figures on the stage as they were, and save nothing.
- Once the page has loaded, only the editor, the menu of figures and a link open other figures. Only the
  editor, Forget and its Undo change what's saved.
- In the list of saved series, saving replaces only one with the same title, and only if that very
  series is marked as given up. Forgetting one keeps the rest.

It's only tested that what's typed or linked is read correctly, that a series is marked as given up only
when you edit it or agree to replace it, and that the list gets into the browser's storage and back.

### Removing every trick restores the original chart (act/brief_proofs, act, act/readings, chart)

- With no tricks on, the chart is the original, axis and all. It has a plain bar for every record, as
  tall as its value, and the darker marks are the first and the last.
- Pulling a trick off removes just that one, and putting it straight back gives the chart that was there
  before.
- The order of the tricks makes no difference.

It's only tested that the drawing morphs all the way back.

### He picks the strongest combination that he tried (act/brief_proofs, rehearsal)

- None that he tried is stronger than his pick, a tie goes to fewer tricks, and he always tries the
  honest chart.
- With all of a combination's tricks on, his chart is the very one that he scored. So if he's left to
  finish, he ends on the strongest.
- He tries the axis upside down if, and only if, nothing that he tried the right way up is convincing.
- A crop that hides anything keeps at least three records and a third of the series.
- His notebook has all that he tried, strongest first.

It's only tested that he tries every mix, that his crop is the best one, and that his pick is at the top
of the notebook when there's a tie.

### A trick lists precisely which records it hid (act/brief_proofs, ranges, chart)

- The crop lists just the records that have no mark, and the running total just those whose marks show
  some other number. Each list's count is the number of its records.
- A list's ranges are in order, with no record lost or repeated, and no two overlap or touch.
- A range's lowest and highest are the lowest and highest figures that were entered for its records.
- No other trick drops a record, changes its number or pushes it off the axis.

It's only tested that a tag changes from labels to ranges just when it hides more than eight records.

### His nose grows with the gap (measure, act/readings, nose)

- The real and apparent readings are each right to the nearest tenth of a percent, and the darker marks
  are chosen as the rules say.
- The gap is the distance between the two variations for holding steady, and otherwise between the two
  changes. Rounding can hide no more than a tenth of a point.
- The gap is zero just when his chart scores the same as the honest one, as it does with no tricks on.
- The nose has grown exactly when there's a gap, and a wider gap never gives a shorter nose. From 1
  point to 10,000, twice the gap gives a longer one.

It's only tested that the bars and balloons are drawn at the sizes that are measured, and which way an
exact half is rounded.

### His tricks on the axis do something (axis)

- Taken by itself, a shortened axis starts above zero if every mark is above 0.001.
- Taken by itself, a stretched one starts further below the lowest mark than that is below the highest.

It's only tested that his charts get those axes, and just where they start.

### A student's chart depends only on its settings (act/building_proofs, act/building, lie, chart)

- The same figures, tricks and settings give the same chart, whatever steps led there.
- Choosing a crop or an axis's start leaves the other tricks that are on as they were.
- A crop is accepted exactly when it's within his limits, and one that's refused changes nothing.
- The axis starts at exactly the given figure if every mark is above it, and otherwise the chart is
  drawn without it.
- If their axis isn't resting or upside down, the tallest bar fills at least half of it.

Reading the typed start, just where the axis ends, and what the tags promise are only tested.

### Their lie waits for them, and its link gives the same chart (act/building_proofs)

- Their lie comes back unchanged after one short visit to his show, in which a claim is picked, a
  combination is watched, and one trick of each is played. It isn't proved to survive anything else in
  his show, such as pulling his cords.
- Replaying their tricks and settings on the same figures, as a link does, ends on the very same chart.

It's only tested that a trick that's off keeps its setting while others are changed, and that other
figures clear the lie. The link itself is only tested too: writing it, opening it or opening it again,
refusing a damaged one, and the order in which its tricks play.

### The verdict agrees with the reading and his notebook (act/readings, act/building)

- There's a verdict just while they build. Its scores are the apparent reading and the top one in his
  notebook.
- It's a tie just when those are equal, a win just when theirs is better for the claim, and convincing
  by the same rule as his.
- Nothing that they build changes his notebook or his pick.

How he reacts is only tested.

### Every record can be told from every other (series)

- No two records of a series have the same name.
- Either each name is just its date, or each is its date and its own position.

It's only tested that there are positions just when dates read the same, and that the tags, the menus
and the table give each record its own name.

### No line of figures is skipped without a notice (entry)

- When figures are accepted, there are as many records as rows, apart from one that's reported as the
  heading.
- That can only be the first row, and never one with a digit, 0 to 9, in its first cell.

It's only tested that the text is split into the right rows, that each record has its own row's date and
figure, and which other first lines count as headings.

### Extreme figures don't overflow (rehearsal, act, act/readings, nose)

- Working out his pick, the chart, the gap and the nose's length never crashes. That the gap is in range
  for the nose isn't proved, but is checked on every call.

Laying out and drawing such figures is only tested.

## The code

A change has to pass both of these. The tests take about ten minutes, and some need Chromium.

    stet prove --thorough
    stet test --thorough --scripts

The code is all in site/src. Begin with act.stet, which holds one performance and says what's in act/.

| Part | Files |
|-|-|
| Rules | series, tricks, axis, chart, ranges, measure, nose, rehearsal, lie, act, entry |
| Geometry and words | frame, drawing, labels, short_dates, script, samples |
| State | show, motion, shelf, link |
| Views | app, stage, puppet, picture, controls, workbench, tag, toolbar, editor, backstage |
| Test helpers | helpers makes series, driving works the page, reading reads it, and ink measures marks |

A new function in show.stet needs its own claim that it keeps the figures. Spec functions and the tests'
models stay apart from the code that they check, however alike they look, so that one slip can't change
both.

The page uses Stet's look, data tables, dialogs, menus, toasts, file button and icons. It leaves out
data_table's grid for entering figures, because a paste there fills only the rows that already exist,
and a teacher needs to paste a series of any length. It also leaves out tabs, tooltips and shortcuts,
since a class watching a projector should see everything without pointing or pressing keys. The crop
uses two menus and a button in place of range_slider, whose thumbs show no dates, and would be hard to
set to one record in 120 on a phone.
