# Reviews

## 2027-01-08, at 9cef7d8

Two small bugs, both with links. I found no wrong chart, reading, list or verdict.

### What I tried

All of it was on the built page in Chromium, apart from some 50 odd texts that went straight to the
reader of figures.

- 134 generated series of 2 to 120 records, with ties, zeros, negatives, repeated dates and the
  largest and smallest figures. For each I played his pick, watched another combination, pulled the
  tricks off and built lies. The readings, darker marks, labels, ranges, table and verdict matched a
  separate model in some 2,700 states, and the drawing always came back exactly.
- Links that were cut short, opened twice, opened over another, left by Back, or not in English.
- Two tabs editing one series, Forget and Undo, full and damaged storage, and a killed browser.
- Files that were empty, not UTF-8, opened twice, or 100,000 lines long (refused in 8 seconds).
- Escape and Back over typed figures, changing figures in mid morph, and long dates at 360 pixels.

### Bugs

**1. A link does nothing if it's opened again in the same tab.**
- Input: with "Library visits", pick Collapsing and build. Keep 2019 to 2022, start the axis at 420,
  inflate, and copy the link. Open it, and let it play to −99.1%. Move the axis to 415. Now follow the
  same link again in that tab.
- Right answer: the linked lie plays, and ends on "Your −99.1% beats his −96.9%". README.md says that
  opening a link plays its tricks, and the ticket for building said that it gives the very same chart.
- What it did: nothing, and it said nothing. The altered chart stayed, with "Your −96.9% ties with his
  −96.9%", so a student can take it for the linked one. A reload does play the link. I opened it by
  sending the tab to that address and by clicking a link to it. I couldn't try a real address bar.

**2. A good link is still called damaged after a damaged one.**
- Input: open a link that has lost its last 20 characters. Then open the whole link in the same tab,
  as a student would after asking for it again.
- Right answer: the lesson plays, and the warning goes, since it's no longer true.
- What it did: the lesson played, but "That link is damaged. Ask for it again." was still showing
  beside it 15 seconds later, when the show was over. It has to be closed by hand.

### For the owner to decide

These look deliberate, but could hurt a user. You settled 2 and 3 in an earlier ticket, so they're here
only as a record of what happens.

1. **A thousands comma can cut a figure in two, with no warning.** "Jan USD1,200", "Feb USD1,350" and
   "Mar USD2,100" are drawn as 200, 350 and 100, so a rise of 75% reads −50%. README.md doesn't name
   that case, which also takes in "Jan-1,200". It does name these: "2019 1,200" under the heading
   "Year,Sales", and "Feb 1,200" after "Jan,950", are both read as 200. The editor shows a count and an
   unlabelled chart, and never the figures that it read. Should it show them, or refuse these?
2. **Continental figures are misread, with no warning.** A pasted "1.200" is 1.2, and a typed
   "2019 81,2" is 2.
3. **Saved figures can vanish, with no warning.** A series was gone after I killed the browser just
   after drawing it. With the end of the stored text cut off, both saved series were gone.
4. **A range doesn't say which records it means if dates repeat.** Take three years dated just Jan to
   Dec, and keep the second. The tag says "Shows only Jan to Dec", and that it hides "Jan to Dec" and
   "Jan to Dec". Only the table tells them apart, though SPEC.md asks for "precisely which records".
   Should a repeated date carry its position?
5. **A total that keeps returning to zero makes a very tall tag.** With 5, −5, 5, −5 and so on for 120
   records, it's 1,675 pixels tall, and pushes later cords off the screen, which is what the ranges were
   meant to stop. Should there be a limit?

### What's called proved

In a scratch copy I planted these four slips together, and all 217 claims were still proved. None is
in the program. README.md should leave these jobs to the tests, and the next commit has it say so.

- Cropping forgets the setting of a trick that's pulled off.
- Pulling off one of his tricks takes every trick off the students' waiting lie.
- His shortened axis never reaches a chart that's the right way up.
- Each record gets its figure in place of its date.

## 2027-01-08, second review, at 1c9102a

One small bug, in the chart's dates. The code is the same as at the review above, so its two bugs
still stand. I looked where that one didn't, on the built page in Chromium.

### What I tried

- Where the drawing's text lands, in 1,666 states of 260 generated series, with seven styles of date,
  on screens 320 to 1,920 pixels wide. No label overlapped another or was cut off, and the page never
  scrolled sideways. I also read the shortened labels for a dozen sets of everyday dates.
- Some 3,600 random steps with the morphs running, against a separate model of the tags, the controls
  and the table. They included 206 links opened over other figures, and 239 returns to a waiting lie
  after picking claims, watching, or pulling his cords. The lie always came back as it was left, and a
  trick that was off kept its setting. Each of 133 watched combinations ended on its notebook score.
- 19 odd starts for the axis, and links that were altered, oversized or had markup in a date.
- Double clicks, cords dragged astray, the keyboard in his show, Copy link over plain HTTP, 31 saved
  series on a phone, short laptop screens, forced colors, and 120 records on a slowed processor.

### Bug

**1. A shortened date can read as a different date, even on the honest chart.**
- Input: enter these, at 1366 by 768.

      Week of 2 June, 40
      Week of 9 June, 52
      Week of 16 June, 47
      Week of 23 June, 61
      Week of 30 June, 55

- Right answer: the dates read 2, 9, 16, 23 and 30 June, whether in full or shortened. README.md lets
  a crowded chart shorten long dates, "though never so that two look alike". This one has five bars,
  and no owner would want the honest chart to show a date that wasn't entered.
- What it did: "Week of 2 June", "Week of 9 June", "Week of…6 June", "Week of…3 June" and "Week of…0
  June". The dots stand where a space would, so a class reads 2, 9, 6, 3 and 0 June. Likewise "Thursday
  12 June" is "Thursda…2 June". With just two records, "Week of 2 June" and "Week of 12 June" are drawn
  as "Week of 2 June" and "Week of…2 June", which do look alike. The caption gives the first and
  last dates in full.

### For the owner to decide

These look deliberate, but could hurt a user.

1. **The "real" change can be false for an ordinary published table, with no warning.** The editor
   asks for the oldest first, and README.md says that records are evenly spaced in the order given.
   Should the editor point these out?
   - Newest first: "2024,150", "2023,120" and "2022,100" rose by half, and the real change is −33.3%.
   - A last row of totals: 100, 120, 150 and then "Total,370" gives a real change of +270%, not +50%.
   - Uneven dates: 10, 60, 61 and 62 for 1950, 2000, 2001 and 2002 rose by 1 a year throughout. The
     honest chart shows a leap and then a plateau.
2. **On a phone, an end bar's labels can sit on another bar.** At 360 pixels, enter "January 2025" to
   "December 2025", with 1200000 for January, 2600000 for February, and the rest of about that size.
   January's "1,200,000" is printed across February's bar, which has no figure of its own, and
   "December 2025" is centered between October's and November's. Should a label that's moved in point
   to its bar?
3. **A typed American date is refused with advice that doesn't fit.** "Jan 5, 2026, 450" gets "Line 1
   has more than two columns. Write 1200 rather than 1,200." It works with quotes around the date, but
   nothing says so. Should the message?
