# Magnet Current Ramp Table

This page is for drafting the coil currents of a fusion experiment. You type target currents, and it works out the voltage that each ramp asks of each power supply, including the pull of the other coils, and the heat that each coil gathers. It marks the limits that are exceeded, shows why, and finds the shortest stretch of time that would cure one.

## Running it

Run `stet run`, and open http://127.0.0.1:8080. All the work is done in the browser. `stet test` and `stet prove` check it. It's written in Stet, whose pages are experimental, and has been tried only in Chromium.

## An example

1. **Open the example shot** from the New menu. It's made up, and has three failures.
2. **Read a failure.** Choose the first in the list. From 0 to 60 ms, the coil DIV needs -282.0 V, and its supply allows ±220 V.
3. **See what contributes.** DIV carries no current then, so all of that comes from its neighbors. CS falls at 150 kA/s and is coupled to DIV by 1.6 mH, which makes -240.0 V. PF1 adds -30.0 V, PF2 adds -9.0 V and PF3 adds -3.0 V.
4. **Check the cure.** With the tick at 1 ms, where it starts, the page says "The shortest cure adds 18 ms, making it 78 ms long." It forecasts that DIV would peak at -218.7 V, with no new failure.
5. **Press Stretch.** The row at 60 ms moves to 78 ms, and the shot now ends at 2218 ms. Two failures are left.

## Drafting your own shot

Choose **New** for a blank plan. Give each coil's resistance and limits in **Coils**, and type or paste the inductances in **Couplings**. In **Currents**, type times and target currents, and leave the rest blank. Copy and paste work as in a spreadsheet, but there's no cut.

Then choose any failure or cell to inspect it. Set **Tick (ms)** to your control system's clock, and cures come in whole ticks. **Save** writes the plan as JSON, or its results as CSV. Read [Limits](#limits) before you rely on the page.

## The rules

### From the brief

- Times are whole milliseconds, and strictly increase. An interval runs from one row's time to the next.
- A blank follows the straight ramp between the typed currents on either side.
- A supply's voltage is R·I + Σ M·dI/dt, over every coil. It has to be within the supply's range at both ends of every interval.
- A coil's heat is ∫ R·I² dt from the first row, and has to stay within its limit.
- Each exceeded limit is marked as a failure, and a value exactly at a limit passes. Choosing a failure shows what contributes, and whether a stretch would cure it.
- A stretch moves every later time by the same whole number of milliseconds, and leaves typed currents alone. Blanks stay blank, so they follow their longer ramps.

### Plans, coils and rows

- A plan has up to 40 coils and 500 times, within an hour either side of zero.
- Resistance is constant, nothing cools, and the plasma and the vessel are left out.
- A coil starts at zero if its first row is blank, and holds its last typed current. Nothing before the first row is checked.
- An inserted row is blank, and moves no current. Above the first row, it types a 0 in that row for each coil that ramped from a blank there. A coil with a typed first current gains a ramp from zero, which can fail.
- A heat limit is in kilojoules. A blank lowest voltage is minus the highest, and a blank current limit is no limit. Each range includes zero, and only a current's may be zero alone.
- A coupling is the same both ways. Typing one sets its mirror, and a pasted table that disagrees with itself is refused. A pair that's too tight for real coils gets a warning.
- Entries are rounded to 1 A, 1 µΩ, 1 nH, 1 mV and 1 J. One that would round away to nothing is refused, and so is a comma. A paste is judged as a whole.

### Failures

- A coil that overheats is one failure, in the interval where it happens. Each typed current outside its range is one failure, which no stretch changes. A blank is never one.
- Failures are listed in order of time. A current's goes with the interval that leads up to its row, before that coil's voltage, and the first row's come first.
- In Currents, a mark for voltage or heat is for the interval that leads up to its row, and a mark for current is for its own cell. Choosing a cell whose typed current fails shows that failure, even if its voltage fails too.

### Figures and charts

- A voltage failure's figure and contributions are for the end that's furthest outside the range, in volts. If the interval passes, or both ends are equally far outside to within a nanovolt, they're for the end that's further from zero, and then the later.
- A percentage is of the limit on the value's own side, and there's none against a limit of 0. A voltage of exactly 0 is on neither side, and reads as 0%. A voltage's figure has the places that its larger limit calls for.
- The charts and the stretch curve show the chosen coil's own limits as dashed lines, with its failures outside them. The charts flag every coil's failures, with a hollow dot if the dashed lines aren't that coil's limits too.
- The voltage chart is in percent of each side's own limit, and beyond a limit of 0 it uses the other's scale. Between unequal limits, the stretch curve has a line for each end, with its sign.

### Cures and the tick

- A cure brings both ends of the interval within the supply's range. A link offers the length that suits every supply there, unless that's the same.
- Where there's no cure, resistance is blamed only if R·I alone is outside the range, or at a limit other than 0. If the supply can't reverse its voltage as the ramp needs, the page says so, and it can give both reasons. It doesn't advise lowering a current that's on the wrong side of a limit of 0.
- The search for a cure may stop early, as where pulls nearly cancel. It then says how far it looked, and a longer stretch may still cure.
- The tick is a whole number of milliseconds from 1 to 1000, and starts at 1. Anything else is refused. The browser remembers one tick for every plan and tab. It isn't in files, no Undo or Redo changes it, and it changes no time, current or failure.
- Both lengths are rounded up to whole ticks, even if the interval's own times are off the tick, and an offered length always cures. If rounding up overshoots the cure or runs past the hour, the page offers the next number of ticks that cures. If there's none, it says that there's a cure with a tick of 1.

### Making a stretch

- The box for a length follows the coil's own cure through every change of the plan or the tick. A length that's typed, or picked on the curve, is used as it is, and stays through those changes.
- Once the link is pressed, the box follows that instead, until a length is typed or picked, a stretch is made, or another check is chosen. While no length suits every supply, it has the coil's own cure.
- The forecast names or counts just the failures that a stretch cures, causes or makes worse. One is worse if it's there before and after, and its size rises by enough to change its figure. A nanovolt, a microjoule or an added zero, as from 110 to 110.0, doesn't count.
- A heat's size is how far it's over its limit at the end of the shot. A voltage's is how far it's outside its range, even if it changes sides, and between unequal limits its figures keep their signs.
- At most four worse failures are named, with the largest rise first. Rises are ranked to about a billionth of their own limit, or of the larger of two, and ties keep the order of the list.
- A press of Stretch makes at most one stretch: the one whose forecast was showing, on the plan that it was forecast for. A double click is one press.
- If a half-typed cell changes the plan, or a half-typed tick changes the length, the press keeps that entry and stretches nothing. Unless the entry moved or disabled the button, a notice says to press again, until the plan or the chosen cell changes. An entry that changes neither, or is refused, doesn't hold up the stretch.

### Typing

- What's typed goes only into the cell that the keys and clicks led to. Typing or pasting replaces the cell's text, unless it was opened for editing.
- Enter, F2, a double click, or a finger's tap on the chosen cell opens it. All but Enter also open a cell that's being typed over. A single click never opens a cell, and in an entry it only places the caret.
- Enter after an entry goes straight down. An arrow key ends an entry and moves, but in a cell that was opened, Left and Right move the caret instead. A refused entry stays open.
- Tab moves one cell right, and from the last column to the start of the next row. Shift+Tab is the reverse. Tab leaves the table only from its very last cell, and Shift+Tab from its first, or either straight after an Escape that had no entry to drop.
- A cell or a box is half typed from its first key until it's kept or dropped, or the focus leaves it. A tick is kept at Enter or on leaving its box, even for a click on Undo or Redo. Escape drops a half-typed cell or tick, but not a length.
- While something is half typed, Ctrl+Z takes back all of that typing and nothing else, and a cell that was opened stays open. The keys for Redo do nothing meanwhile. At any other time, these keys do what the buttons do, wherever the focus is. The Undo and Redo in the browser's own menus do nothing.

### Saving

- The plan is kept in the browser, and all its tabs share it. Edits can be undone until a reload, or until another tab changes the plan. Bring back has the last five plans that were replaced, latest first.
- A file is refused if its numbers are finer than an entry's. An older plan, with no lowest voltage or limits on current, opens with those blank.
- In the CSV, "current" is "over" if the exact current at either end of the interval is outside the range, whether it's typed or blank.

## Limits

### A failure can be hidden

- A misspelled name of an optional rating in a file, such as `max_curent`, is dropped without a word, so that limit isn't checked.
- A blank in a pasted row of couplings sets its mirror to 0 too, unless the same paste gives that a number. So a triangle is safe to paste whole, but not in pieces.
- Couplings are doubted only by pairs. Three coils that are each coupled at -0.9 of the tightest possible get no warning, though no real ones can be.
- A coil that starts charged may need a ramp that its supply can't make. That ramp is before the first row, so its failure only shows once a row is inserted above.

### Work can be lost

- Bringing a plan back puts the open one in Bring back, which can push out the oldest for good. Plans with the same numbers of coils and times, and the same end, are described alike there.
- A double click on Delete row deletes two rows. Undo brings them back.
- Enter after a run of Tabs doesn't go back to the column where they began, as it does in a spreadsheet. So typing the next row then overwrites other cells.
- Going to another of the browser's tabs ends a half-typed entry. If you type 1, look away, and come back to type 2.5, the cell has 2.5, and not 12.5.
- If the browser crashes within seconds of a change of tick, the tick can go back to what it was with no notice, though the plan is kept.

### An explanation can mislead, though the verdict is right

- Where R·I is at its limit and one faint pull takes it over, the search stops early and says that the pulls nearly cancel. There's only one, and no stretch cures it.
- Where R·I is at its limit, resistance can be blamed when it's the end of the hour that leaves no room for a cure.
- Resistance can be blamed for more volts than it's shown to contribute, such as 150 V where the table has 50 V. The larger figure is what it nears as a stretch moves a blank along its ramp.
- Where several pulls cancel exactly on a supply with a limit of 0, its 0 V can have no percentage and a full bar. It still passes.
- A small failure's only cause can read as 0.0 V, as for a failure of -0.03 V against a limit of 0.

### The largest plan is slow

With 40 coils and 500 times, in a headless Chromium on four cores, an edit takes about 1 s with no failures and 2 s with 20,000. The slowest that was measured took 6 s. Moving to another coil's cell takes up to 2 s.

## What's proved

These hold for every plan. They're about what the page works out, and not about how it reads your entries or shows its answers, which is only tested. Whether a limit is exceeded is decided exactly. The volts and kilojoules that you read are floats, and their accuracy is only tested.

### Editing

- However a plan was typed, pasted, opened or stretched, its times strictly increase, its couplings are the same both ways and its coils' names differ. No self-inductance is negative, and no supply has 0 as both of its voltage limits (`plan.stet`).
- A stretch moves just the later times, all by the same amount, and changes no typed current or coil. Blanks stay blank (`plan.stet`).
- An entry in the table of currents changes nothing else that was typed (`entries.stet`). That it's accepted, and puts the right number in its own cell, is only tested.
- The cell that's worked out for Tab is the next in reading order, and for Shift+Tab the one before. There's none just at the table's last cell, or its first (`tables.stet`). That the keys go there is only tested.
- An inserted row changes no coil's current between the plan's old first and last times. It's refused only if the table is full or there's no room, which takes a free millisecond between two rows, or 100 ms within the hour at either end (`reshape.stet`).
- Deleting rows, or adding or removing a coil, keeps all else that was typed (`reshape.stet`).

### Ramps, voltage and heat

- A blank is on the straight ramp between the nearest typed currents, and its figure is that to the nearest amp. A blank first row is zero, the last typed current is held, and no current jumps (`ramps.stet`).
- The voltage at each end of an interval has R·I and the pull of every coil. It's compared with both limits, with no rounding (`voltage.stet`, `demand.stet`).
- A current, typed or blank, is outside its range just when its exact value is beyond a limit that you gave (`currents.stet`).
- A coil is too hot at a row just when the exact ∫ R·I² dt since the first row is over its limit. Its heat never falls (`heating.stet`).
- The list of failures has each voltage that's outside its range at either end of an interval, each typed current that's outside its range, and the interval in which each hot coil first overheats. Each is there once, in order of time, and nothing else is (`report.stet`).
- If there's no failure, every current and voltage is within its range at every moment from the first row to the last, blanks included. That takes each to follow a straight line between an interval's ends (`report.stet`).
- A voltage failure is explained at an end that fails (`voltage.stet`, `report.stet`). Choosing between two ends that both fail, or both pass, is only tested.

### Explaining and curing a failure

- A voltage's contributions list, once each, just the coils that are coupled and whose currents are changing, and resistance if R·I isn't zero. Each coil has its own name and its own part of the voltage. A heat's contributions list each interval that heats the coil, once (`shares.stet`).
- A cure that's found, for one supply or for all, is a whole number of ticks, and no fewer ticks would do. It brings those supplies within their ranges at both ends of that interval, but may cause other failures (`cure.stet`).
- If no cure is found, none is as short as the longest stretch that the search reached (`cure.stet`). That it reaches far enough is only tested, so it isn't proved that a cure is found whenever there is one.
- The tick is blamed for a missing cure only if there's a cure with a tick of 1, and rounding that up fails or runs past the hour. No whole number of ticks cures it, as far as the search reached (`cure.stet`).
- Resistance is blamed for a "No" only if, in an endlessly slow ramp, R·I alone would be outside the range, or at a limit other than 0. Only a supply with a limit of 0 is said not to reverse (`obstacles.stet`). That the reason given is the one that's really in the way is only tested.
- No stretch lowers a coil's heat over the whole shot, so none cures overheating (`heating.stet`).
- If you scale a hot coil's currents down as advised, to the nearest amp, it's within its heat limit, and at 0.1% more it wouldn't be. That leaves out voltages, and advice of "less than 0.1%" (`cooling.stet`).

### The forecast of a stretch

- It calls cured just the failures that the stretch removes, and new just those that it adds. A coil that overheats both before and after is neither, even if it does so in another interval (`trial.stet`).
- Each failure that it calls worse is there before and after, is listed once, and has a larger size afterward (`trial.stet`). That it misses none, and puts the largest rise first, is only tested.
- No stretch adds or removes a current failure, and no forecast names one (`trial.stet`).

### Overflow

- Checking a plan, searching for a cure and working out a forecast never overflow or crash, short of running out of memory or stack. The search always ends.

## What's only tested

- Voltages and heats are compared with a separate textbook model (`model.tests`), on random plans of up to 40 coils and 500 times, with equal, unequal and one-way ratings. The model also checks that contributions add up, largest first, what a stretch makes worse and in what order, and the suggested lengths after drawn runs of changes.
- Drawn runs of keys, clicks, taps and pastes in every table are compared with a plain spreadsheet (`sheet.tests`).
- Page tests check that a press of Stretch makes just the stretch that was forecast (`stretch_guard.tests`), and try the keys for Undo and Redo wherever the focus can be (`undo_keys.tests`). The browser's own menus were only tried by hand.
- The largest plan, with the largest numbers, is opened in the browser, to see that contributions, advice on heat and drawing don't overflow.
- Page tests also cover entries, files, saving, undo, the tick, which cell is inspected, and all that's drawn, worded or written to the CSV. One follows the example above.

## What's checked as it runs

Each number that's typed or opened is checked against its bounds, which makes each range include zero (`units.stet`). The page also checks that each coil, row or interval that it asks about is in the plan, and that a stretch fits within the hour.

## The code

It's all in site/src, with each test beside its subject. The views begin at `app.stet`.

- The rules are in the files named under What's proved, with `ranges.stet`, `gauge.stet` and `coil_columns.stet`. Their longer proofs are in site/src/proofs.
- The state is in `draft.stet`, `shelf.stet`, `selection.stet`, `tick.stet` and `editor.stet`. `typing.stet` has what a half-typed cell shares with the two boxes.
- `stretcher.stet` lays out the panel for a stretch, whose length is in `stretch_length.stet` and whose button is in `stretch_guard.stet`.

The page uses Stet's look, icons, tabs, menus, dialog, toasts, tooltips, shortcuts, uploads and undo, and extra/data_table for the contributions. These parts were left:

- **extra/data_table's `Grid`** edits a record's named fields, and here each coil adds a column. It also checks a row at a time and refuses a paste that adds rows. So `sheet.stet` has its own markup, on that package's `cells` and `clipboard_text`.
- **extra/sortable** has no use here, since rows are in order of time.
- **extra/panes** doesn't fit, since the page scrolls as a whole and becomes one column on a phone.
- **extra/zoomable** would enlarge a chart as a picture, labels and all, and not just its time axis.
