# Magnet Current Ramp Table

A page for drafting the coil currents of a fusion experiment. It works out the voltage that each ramp asks of each power supply, including the pull of the other coils, and the heat that each coil gathers. It marks the limits that are exceeded, shows why, and finds the shortest stretch that would cure one.

It's written in Stet, whose pages are experimental, and has been tried only in Chromium. There's no server. `stet run` serves it at http://127.0.0.1:8080, and `stet test` and `stet prove` check it.

## Using it

The page opens on a made-up shot with three failures. **New** starts your own.

1. In **Coils**, give each coil's resistance, its heat limit, and its supply's ranges of voltage and current. In **Couplings**, type or paste the inductances.
2. In **Currents**, type times and target currents, and leave the rest blank. The keys, copy and paste are like a spreadsheet's, but there's no cut, and Enter always goes straight down. A mark for voltage or heat is for the interval that leads up to its row, and a mark for current is for its own cell.
3. Choose a failure, or any cell, to see what contributes and whether a stretch would cure it. The page says what else that stretch would cure, break or make worse before you press **Stretch**. Set **Tick (ms)** to your control system's clock, and cures come in whole ticks.

The plan is kept in the browser, and all its tabs share it. Edits can be undone until the page is reloaded, or another tab changes the plan. **Bring back** has the last five plans that were replaced, with the latest first. **Save** writes the plan as JSON, or its results as CSV. Read [Limits](#limits) for the ways that a failure can be hidden, or work lost.

## The rules

- A supply's voltage is R·I + Σ M·dI/dt, over every coil. It has to be within the supply's range at both ends of every interval.
- A supply has a highest voltage, and may have a lowest voltage and a lowest and a highest current. A blank lowest voltage is minus the highest, and a blank current limit is no limit. Each range includes zero. A current range may be zero alone, but a voltage range may not. A paste is judged as a whole, and older plans open with those three ratings blank.
- Each typed current outside its range is one failure, which no stretch adds, removes or makes worse. It's listed with the interval that leads up to its row, before that coil's voltage, and the first row's come first. A blank is never a failure, but the CSV's "current" is "over" if the exact current at either end of the interval is outside the range, typed or blank.
- A voltage failure's figure and contributions are for the end that's furthest outside the range, in volts. A passing interval's are for the end that's furthest from zero. A percentage is of the limit on the value's own side, and there's none against a limit of 0.
- A cure brings both ends within the range. Where there's none, resistance is blamed only if R·I alone is outside the range, or at a limit other than 0. If the supply can't reverse its voltage as the ramp needs, the page says so.
- The tick is a whole number of milliseconds from 1 to 1000, and starts at 1. Anything else is refused, and the tick stays. It's one setting for every failure and plan, which the browser remembers. It isn't in files, Undo leaves it alone, and changing it changes no time, current or failure.
- Every length that the page suggests is a whole number of ticks. The time that a cure adds is rounded up, even if the interval's own times are off the tick. So is the length that suits every supply, whose link is left out if it then equals the coil's own cure. With a tick of 1, nothing is rounded.
- A length that the page suggests is right for the plan and the tick as they are now. So one that's taken from the link follows every change of either. If none then suits every supply, the box has the coil's own cure.
- A length that's typed, or picked on the curve, is used as it is, and stays when the plan or the tick changes.
- The charts and the stretch curve show the chosen coil's own limits, with its failures outside them.
- A coil's heat is ∫ R·I² dt from the first row.
- Times are whole milliseconds, and strictly increase.
- A blank follows the straight ramp between the typed currents on either side.
- A stretch moves every later time by the same whole number of milliseconds, and leaves typed currents alone. Blanks stay blank, so they follow their longer ramps.
- A press of **Stretch** makes at most one stretch: the one whose forecast was showing, on the plan that it was forecast for. A double click is one press.
- If a half-typed entry changes the plan, that press keeps the entry and stretches nothing, and a typed length stays. Unless the entry moved or disabled the button, a notice says to press again, until the plan or the chosen cell changes. An entry that changes nothing, or is refused, doesn't hold up the stretch.
- A forecast names or counts every failure that the stretch makes worse, and no other. That's one that's there before and after, and whose size rises by enough to change its figure. A voltage's size is how far it's outside its range in that interval, on either side, and a heat's is how far the coil is over its limit at the end of the shot. A voltage's figures keep their signs if its limits are unequal.
- Of those, the largest rise as a share of its own limit, or of the larger of two, comes first, and ties are in the order of the list of failures. Four are named at most.
- What's typed goes only into the cell that the keys and clicks led to, and joins its old text only if that cell was opened for editing. Enter, F2, a double click, or a finger's tap on the chosen cell opens it. A single click doesn't, even on the chosen cell, so typing or pasting then replaces its text.
- In every table, Tab moves one cell right, whether or not anything was typed, and from the last column to the start of the next row. Shift+Tab is the reverse, and Enter after an entry goes straight down. A refused entry stays open. Tab leaves the table only from its very last cell, and Shift+Tab from its first, or either straight after an Escape that had no entry to drop.
- An arrow key ends an entry that was begun by typing over a cell, and moves. In a cell that was opened for editing, Left and Right move the caret instead.
- While something is half typed in a cell or a box, Ctrl+Z takes back only that typing. Otherwise it does what Undo does, wherever the focus is. No Undo or Redo, by key or button, changes the tick.

The brief leaves these open, and this is what was decided:

- A coil starts at zero if its first row is blank, and holds its last typed current. Nothing before the first row is checked.
- An inserted row is blank, and moves no current. Above the first row, it types a 0 in that row for each coil that ramped away from a blank there. A coil with a typed first current gains a ramp from zero up to it, which is checked like any other, so a coil that starts charged can gain a failure.
- A value that's exactly at a limit passes.
- If both ends of an interval are equally far outside the range, to within a nanovolt, the one that's further from zero is shown, and then the later.
- A voltage of exactly 0 is on neither side, and reads as 0%, with one exception under Limits. A voltage's figure has the places that its larger limit calls for.
- A "No" can give two reasons, as when a supply can't reverse its voltage and R·I is outside its range too. It doesn't advise lowering a current that's on the wrong side of a limit of 0.
- Between unequal limits, a failure that changes sides is worse if it ends up any further outside, since its figure changes.
- Choosing a cell whose typed current fails shows that failure, even if its voltage fails too.
- The voltage chart is in percent of each side's own limit, and beyond a limit of 0 it uses the other's scale. Every coil's failures are flagged, with a hollow dot if the dashed lines aren't that coil's limits too. Between unequal limits, the stretch curve has a line for each end, with its sign.
- A heat limit is in kilojoules. Resistance is constant, nothing cools, and the plasma and the vessel are left out. A coil that overheats is one failure, in the interval where it happens.
- A coupling is the same both ways. Typing one sets its mirror, and a pasted table that disagrees with itself is refused. A pair that's too tight for real coils gets a warning. Couplings are doubted only by pairs, so three coils that are each coupled at −0.9 get none, though no real ones can be.
- Rounding up can overshoot, since a longer stretch isn't always a cure, or can run past the hour. A length that's offered always cures, so the page then offers the next whole number of ticks that does. If there's none, it says so, and that there's a cure with a tick of 1, but offers no length.
- A tick takes effect at Enter or on leaving its box, and in all the browser's tabs. Escape drops a half-typed one. If a press of Stretch keeps a half-typed tick that changes the length in the box, it stretches nothing, as for an entry that changes the plan.
- The box follows the link until a length is typed or picked, a stretch is made, or another check is chosen. So if no length suits every supply, and later one does, the box has that one.
- F2, a double click or a tap also opens an entry that was begun by typing over a cell. One click in an entry only places the caret.
- Something is half typed from its first key until it's kept or dropped, or the focus leaves it. Ctrl+Z takes it all back at once, and a cell that was opened for editing stays open. The keys for Redo do nothing meanwhile.
- Clicking Undo or Redo leaves the tick's box, as any click does, and that keeps a half-typed tick. The Undo and Redo in the browser's own menus do nothing.
- The search for a cure may stop early, as where pulls nearly cancel, and then says how far it looked. A longer stretch may still cure the failure.
- Sizes are floats, so a rise of up to a nanovolt or a microjoule counts as none, and rises are ranked to about a billionth of their limits. A figure that only gains a zero, as from 110 to 110.0, hasn't changed.
- Entries are rounded to 1 A, 1 µΩ, 1 nH, 1 mV and 1 J. One that would round away to nothing is refused, and so is a comma. A file with finer numbers is refused.
- A plan has up to 40 coils and 500 times, within an hour either side of zero.

## Limits

These are known, and stay as they are. REVIEWS.md has an input for each.

**A failure can be hidden**

- A misspelled name of an optional rating in a file, such as `max_curent`, is dropped without a word, so that limit isn't checked.
- A blank in a pasted row of couplings sets its mirror to 0 too, unless the same paste gives that a number. So a triangle is safe to paste whole, but not in pieces.
- Couplings are doubted only by pairs, so a table that no real coils could have can still get "Every ramp is within its limits".
- Nothing before the first row is checked, so a coil that starts charged may need a ramp that its supply can't make. The failure only shows once a row is inserted above.

**Work can be lost**

- Bring back holds five plans, and bringing one back shelves the open one, which can push out the oldest for good. Plans with the same numbers of coils and times, and the same end, are described alike.
- A double click on Delete row deletes two rows. Undo brings them back.
- Enter after a run of Tabs goes straight down, and not back to the column where they began. So typing the next row then overwrites other cells.
- Going to another of the browser's tabs ends a half-typed entry, so the rest of the number replaces it: 1 and then 2.5 gives 2.5, and not 12.5.
- If the browser crashes within seconds of a change of tick, the tick can go back to what it was with no notice, though the plan is kept.

**An explanation can mislead,** though the verdict is right

- Where R·I is at its limit and one faint pull takes it over, the search stops early and says that the pulls nearly cancel. There's only one, and no stretch cures it.
- Resistance can be blamed when it's the end of the hour that's in the way.
- The voltage that resistance is blamed for is what it nears as a stretch moves a blank, so it can be more than the contribution that's shown, as with 150 V and 50 V.
- Where several pulls cancel exactly on a supply with a limit of 0, its 0 V can have no percentage and a full bar. It still passes.
- A small failure's only cause can read as 0.0 V, as for one of -0.03 V.

**The largest plan is slow.** With 40 coils and 500 times, in a headless Chromium on four cores, an edit was measured at about 1 s with no failures, and 2 s with 20,000. It took up to 4.6 s with 40,000 failures or the largest numbers, and a review measured 5 to 6 s with 20,320. Moving to another coil's cell took up to about 2 s.

## What's proved

These hold for every plan. They're about what the page works out, and not about how it reads your entries or shows its answers, which is only tested. Whether a limit is exceeded is decided exactly. The volts and kilojoules that you read are floats, and their accuracy is only tested.

**Editing**

- However a plan was typed, pasted, opened or stretched, its times strictly increase, its couplings are the same both ways and its coils' names differ. No self-inductance is negative, and no supply has 0 as both of its voltage limits (`plan.stet`).
- A stretch moves just the later times, all by the same amount, and changes no typed current or coil. Blanks stay blank (`plan.stet`).
- An entry in the table of currents changes nothing else that was typed (`entries.stet`). That it's accepted, and puts the right number in its own cell, is only tested.
- The cell that's worked out for Tab is the next in reading order, and for Shift+Tab the one before. There's none just at the table's last cell, or its first (`tables.stet`). That the keys go there is only tested.
- An inserted row changes no coil's current between the plan's old first and last times. It's refused only if the table is full or there's no room, which takes a free millisecond between two rows, or 100 ms within the hour at either end (`reshape.stet`).
- Deleting rows, or adding or removing a coil, keeps all else that was typed (`reshape.stet`).

**Ramps, voltage and heat**

- A blank is on the straight ramp between the nearest typed currents, and its figure is that to the nearest amp. A blank first row is zero, the last typed current is held, and no current jumps (`ramps.stet`).
- The voltage at each end of an interval has R·I and the pull of every coil. It's compared with both limits, with no rounding (`voltage.stet`, `demand.stet`).
- A current, typed or blank, is outside its range just when its exact value is beyond a limit that you gave (`currents.stet`).
- A coil is too hot at a row just when the exact ∫ R·I² dt since the first row is over its limit. Its heat never falls (`heating.stet`).
- The list of failures has each voltage that's outside its range at either end of an interval, each typed current that's outside its range, and the interval in which each hot coil first overheats. Each is there once, in order of time, and nothing else is (`report.stet`).
- If there's no failure, every current and voltage is within its range at every moment from the first row to the last, blanks included. That takes each to follow a straight line between an interval's ends (`report.stet`).
- A voltage failure is explained at an end that fails (`voltage.stet`, `report.stet`). Choosing between two ends that both fail, or both pass, is only tested.

**Explaining and curing a failure**

- A voltage's contributions list, once each, just the coils that are coupled and whose currents are changing, and resistance if R·I isn't zero. Each coil has its own name and its own part of the voltage. A heat's contributions list each interval that heats the coil, once (`shares.stet`).
- A cure that's found, for one supply or for all, is a whole number of ticks, and no fewer ticks would do. It brings those supplies within their ranges at both ends of that interval, but may cause other failures (`cure.stet`).
- If no cure is found, none is as short as the longest stretch that the search reached (`cure.stet`). That it reaches far enough is only tested, so it isn't proved that a cure is found whenever there is one.
- The tick is blamed for a missing cure only if there's a cure with a tick of 1, and rounding that up fails or runs past the hour. No whole number of ticks cures it, as far as the search reached (`cure.stet`).
- Resistance is blamed for a "No" only if, in an endlessly slow ramp, R·I alone would be outside the range, or at a limit other than 0. Only a supply with a limit of 0 is said not to reverse (`obstacles.stet`). That the reason given is the one that's really in the way is only tested.
- No stretch lowers a coil's heat over the whole shot, so none cures overheating (`heating.stet`).
- If you scale a hot coil's currents down as advised, to the nearest amp, it's within its heat limit, and at 0.1% more it wouldn't be. That leaves out voltages, and advice of "less than 0.1%" (`cooling.stet`).

**The forecast of a stretch** (`trial.stet`)

- It calls cured just the failures that the stretch removes, and new just those that it adds. A coil that overheats both before and after is neither, even if it does so in another interval.
- Each failure that it calls worse is there before and after, is listed once, and has a larger size afterward. That it misses none, and puts the largest rise first, is only tested.
- No stretch adds or removes a current failure, and no forecast names one.

**Overflow**

- Checking a plan, searching for a cure and working out a forecast never overflow or crash, short of running out of memory or stack. The search always ends.

## What's only tested

- The voltages and heats as figures, which are floats, and that the contributions add up to them, largest first. Random plans of up to 40 coils and 500 times, with equal, unequal and one-way ratings, are compared with a separate textbook model (`model.tests`), which also looks between each interval's ends. Smaller ones are compared with it for what a stretch makes worse, and in what order.
- That a press of Stretch makes just the stretch that was forecast. Page tests try it with half-typed entries and ticks, double clicks, taps, Enter, and a plan that changes while the button is down.
- That what's typed or pasted goes where the keys and clicks led. Drawn runs of keys, clicks, taps and pastes in every table are compared with a plain spreadsheet (`sheet.tests`).
- That the keys for Undo and Redo act as the buttons do wherever the focus is, take back only what's half typed, and leave the tick alone (`undo_keys.tests`). That the browser's menus can't change it was only tried by hand.
- That the page searches with the plan and the tick that are in force, and that its link covers every supply. After drawn runs of changes, the box and the link are compared with the textbook model. Also tested are refusing and remembering a tick, and that changing it leaves the plan, its file and Undo alone.
- That the search for a cure gets far enough. It can stop early where pulls nearly cancel, or where R·I is at its limit and a pull is faint. The page then says how far it looked.
- That listing the contributions, advising on heat and drawing the page don't overflow. The largest plan, with the largest numbers, is opened in the browser.
- Reading entries and files, including older ones, editing the tables of coils and couplings, saving, undo and bringing a plan back.
- All that's drawn, worded or written to the CSV, and that the page asks about the cell that was chosen. Page tests read back the tables, the contributions, the forecast and the charts.

## What's checked as it runs

- That each number that's typed or opened is within its bounds, and so that each range includes zero (`units.stet`).
- That a coil, a row or an interval that the page asks about is in the plan, and that a stretch fits within the hour.

## The code

It's all in site/src. The rules are in the files named above and `ranges.stet`, which have no vars or views, and their longer proofs are in site/src/proofs. The state is in `draft.stet`, `shelf.stet`, `selection.stet`, `editor.stet` and `tick.stet`, and the views begin at `app.stet`.

It uses Stet's look, icons, tabs, menus, dialog, toasts, tooltips, shortcuts, uploads and undo, and extra/data_table for the contributions. These parts were left:

- **extra/data_table's `Grid`** edits a record's named fields, and here each coil adds a column. It also checks a row at a time and refuses a paste that adds rows. So `sheet.stet` has its own markup, on that package's `cells` and `clipboard_text`.
- **extra/sortable,** since rows are in order of time.
- **extra/panes,** since the page scrolls as a whole and becomes one column on a phone.
- **extra/zoomable,** since it would enlarge a chart as a picture, labels and all, and not just its time axis.
