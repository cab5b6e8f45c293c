# The Lying Chart Puppet

A puppet morphs your honest chart into a misleading one without changing a number, and his nose
measures each distortion. It's a page for a media studies class, written in Stet. Stet's pages are
experimental, and this one has been tried only in Chromium.

1. Choose some made-up figures, or **enter your own**: type them, paste two columns from a
   spreadsheet, or open a CSV file.
2. **Pick a claim**: soaring, collapsing or holding steady. He plays his tricks one at a time, and
   you can pause him.
3. **Pull the tricks off** by their cords, in any order, until the chart is honest again.

Below the stage, one table shows what became of each record, and another has every combination he
tried, any of which you can watch. **Copy link** gives students the same figures and claim.

    stet run --watch                  # serves the page
    stet prove --thorough             # proves the claims
    stet test --thorough --scripts    # runs the tests, some of them in Chromium
    stet release                      # writes the site to site/dist

## Open questions

The brief leaves these open. This is what the page does today.

- **What is "the change"?** It's from the first figure to the last, as a percentage of the first. The
  apparent change compares the first and last marks on his chart, by height for bars and by area for
  balloons. So the first figure can't be 0, and a trick that only flattens the middle of a series
  barely moves the nose.
- **What is "strongest"?** It's the biggest apparent rise, the biggest apparent fall, or for holding
  steady, the least variation between the largest mark and the smallest. All are rounded to a tenth
  of a percent, and a tie goes to fewer tricks.
- **Which tricks hide data?** Cropping hides whole records, and a running total hides their own
  figures. Each lists them. The other tricks still draw every record, though one can be too small to
  see.

## The rules, and how they're checked

These are proved of the code that works out the chart, for every call that returns.

- **He never alters an entered value.** Selling a claim, and playing, pulling or putting back a
  trick, all leave the series as it was. Each mark plots its record's value or the exact running
  total (act.stet, chart.stet).
- **Removing every trick restores the original chart exactly,** axis and all. That chart has a plain
  bar for every record, as tall as its value, and its gap is zero (act.stet).
- **He picks the strongest of the combinations he tried,** each scored on the chart that its tricks
  make (rehearsal.stet). Which ones he tries, and the arithmetic of the scores, are only tested.
- **The crop's list of hidden records is precise.** Those and the drawn ones make up the series, in
  order, with none lost or repeated. No other trick drops a record or pushes one off the axis
  (chart.stet). The running total's list is only tested.
- **A wider gap never gives a shorter nose,** and it has grown exactly when there's a gap (nose.stet).

Everything else is only tested: reading what's typed, that extreme figures don't overflow, the
drawing and its animation, the words and tables, the cords, saving and links. The page tests read
back bar heights, balloon areas, the nose and the lists, and compare them with answers worked out by
hand.

## Other things that you'll notice

- A series has 2 to 120 records, which are evenly spaced in the order given. A figure may be
  negative, and has up to three decimals and a size of up to 100 billion. Anything else is refused,
  and never rounded. A first line of two cells with no digits is skipped as a heading, and the page
  says so.
- He first finds the one crop that best suits the claim, keeping at least three records and a third
  of the series. Then he tries every mix of that crop, a running total, a shortened or stretched axis
  and inflated symbols.
- A chart is convincing if it seems to rise or fall by half, or to stay within a tenth. If none of
  those mixes is, he tries them all again with the axis upside down.
- The remaining tricks are worked out afresh when one is pulled off, so the nose can grow when you
  expect it to shrink. Its ruler is compressed toward the far end.
- A crowded chart labels only some of its marks. The table below it has them all.
- Your figures are kept in your browser, one series for each title, and the page opens on the latest.
  A link holds the figures themselves. Nothing is sent to a server.

## The code

It's all in site/src.

| Part | Files |
|-|-|
| Rules | series, tricks, axis, chart, measure, nose, rehearsal, act, entry |
| Geometry and words | frame, drawing, script, samples |
| State | show, motion, shelf, link |
| Views | app, stage, puppet, picture, controls, tag, toolbar, editor, backstage |

The page uses Stet's look, data tables, dialogs, menus, toasts, file button and icons. It leaves out
data_table's grid for entering figures, because a paste there fills only the rows that already exist,
and a teacher needs to paste a series of any length. It also leaves out tabs, tooltips and shortcuts,
since a class watching a projector should see everything without pointing or pressing keys.
