# Reviews

Bugs 1, 2, 3 and 6 have since been fixed, as have one click on the current cell and Tab at the end of a row. The other findings stay as built, and README.md gives them as limits.

## 2027-01-08, of bd8d258

Five bugs were found, all in the page's controls or wording. No voltage, heat or current verdict was wrong.

### What was tried

All of it was in Chromium.

- 455 random plans were opened as files, and compared with a separate model in exact fractions. They had blanks, one-way supplies, limits within 1 mV or 1 J of a value, the largest numbers, and shots that end near the hour. Every CSV figure and verdict agreed. So did 281 cures in ticks of 1 to 1000, whether their forecasts warned of new or worse failures, and 48 links for every supply. Sampled stretches found no shorter cure, and none behind a "No".
- Refused ticks, odd numbers and names, pasted blanks and half tables of couplings, and files that were cut short or had a byte order mark.
- Enter held down on Stretch, Ctrl+Z from a cell, a box and a button, two tabs, replacing plans and bringing them back, and plans of 40 coils and 500 times.

### Bugs, worst first

**1. Ctrl+Z changes the tick, and the browser remembers the change.**

- Input: in the example, type 10 as the tick and press Enter. Press Tab, and Enter to stretch by 20 ms. Press Ctrl+Z, and then choose PF3's voltage failure.
- Right answer: the tick is still 10, and PF3's cure is 50 ms. The ticket and README.md both say that Undo leaves the tick alone.
- What it did: the stretch stayed, and the tick went back to 1 with no notice. PF3's cure is 45 ms, which is off her clock. The tick is still 1 after a reload.
- It also happens from a cell. Set the tick to 10, click CS at 60 ms, type 9 and press Ctrl+Z. The 9 goes into the plan instead of being taken back, and the tick goes back to 1.

**2. An arrow key to the side joins two currents into one.**

- Input: in the example, click CS at 500 ms, and press 5, Right, 6, Enter.
- Right answer: CS has 5 kA and PF1 has 6 kA. README.md says that the keys are like a spreadsheet's, where Left and Right end an entry that was begun by typing over a cell. Up and Down do so here.
- What it did: CS has 56 kA, and PF1 still has 1 kA.

**3. A length that was taken from the link comes back when it no longer suits every supply.**

- Input: in the example, give CS a lowest voltage of -1200. Choose DIV's voltage, and press "Try 28 ms, which suits every supply here". In Coils, change CS's lowest voltage to -1000. Set the tick to 2, and then to 1.
- Right answer: the box has 45, as the link does. README.md says that this length is the page's suggestion and follows a change of tick, and that an offered length always cures.
- What it did: the box kept 28 after the edit, had 46 with a tick of 2, and went back to 28 with a tick of 1, under "Try 45 ms, which suits every supply here". Stretch added 28 ms, and left CS at -1198.5 V against -1000 V. The forecast didn't say that CS was cured.

**4. A lone pull is said to nearly cancel.**

- Input: A has 10 mΩ, 1 mH and ±100 V, and holds 10 kA from 0 to 100 ms. B has 0 mΩ and 1 mH, and goes from 0 to 1 kA. Their coupling is 0.001 mH, and their heat limits are 1000000 kJ. Choose A's voltage.
- Right answer: "No. However slow the ramp, resistance alone takes 100 V.", as the page says of other failures where R·I is at its limit. README.md lets the search stop early where pulls nearly cancel, and here there's only one.
- What it did: "Not by up to 1004840 ms. The search stopped there, since the pulls on this coil nearly cancel."

**5. A voltage of exactly 0 can be drawn as at its limit.**

- Input: A has 0 mΩ and 0 to 300 V, and is idle. It's coupled to B, C and D by 0.1, 0.2 and 0.3 mH. From 0 to 1000 ms they go from 0 to -1, -1 and 1 kA, so their pulls cancel exactly.
- Right answer: "0% of 0 to 300 V" and an empty bar. README.md says that a voltage of exactly 0 is on neither side, and reads as 0%.
- What it did: "Allowed: 0 to 300 V", with no percentage, and A's bar in Voltages is full. It rightly passes.

### For the owner to decide

Each of these was seen, and may be as intended.

- **Looking through Bring back can lose a plan.** Open six different plans in turn, bring back Plan 1, and reload. The oldest is gone for good, though the plan that's now open also has one of the five places. Plans with the same numbers of coils and times, and the same end, are described alike, so she may have to open them to find one.
- **One click on the current cell opens it, and typing then adds to its number.** Choose PF3's voltage failure, click its cell, and press 2, Enter. The -1 becomes -12 kA. On any other cell those steps give 2.
- **A double click on Delete row deletes two rows,** as with 60 and 250 ms in the example.
- **A misspelled rating in a file is dropped without a word.** With `"max_curent": 5` on CS, the example opens as if CS had no limit on its current.
- **Resistance can be blamed when the hour is what's in the way.** A lone coil has 10 mΩ, 1 mH and ±100 V, and falls from 10 kA to 0 in 1 ms, in a shot that ends at 3600000 ms. The page says that resistance takes 100 V however slow the ramp, and to lower the current. With room, 99 ms more would cure it.
- **Two gaps that README.md names are still there.** Three coils that are each coupled at -0.9 get no warning, and "Every ramp is within its limits". A row above a coil that holds 9 kA from its first row adds a failure of 180 V against 100 V.
- **The largest plan was slower than README.md says.** With 40 coils, 500 times and 20,320 failures, an edit took 5 to 6 s in a headless Chromium, and not a little over one.

## 2027-01-08, a second look, of 6a8d1ed

The code is the same as above, so those five bugs stand. One more was found, in the table's keys. No figure, verdict or advice was wrong, and nothing crashed.

### What was tried

All of it was in Chromium, in places that the first review left.

- Typing whole rows by keyboard, typing fast, and editing or pasting in a row that's scrolled out of sight. Copy and paste of blanks, ragged blocks, a million lines, whole tables, and names such as `=A` and `a"b,c`.
- 110 random plans against a separate model in exact fractions. The contributions to 220 voltages and 220 heats agreed, as did the end that's explained, 100 pieces of advice on heat, 110 inserted rows, and 99 coils that were removed and put back by Undo.
- About 6,000 random clicks, keys, pastes, undos and opened files. There was no error, and Currents always matched the plan that was stored.
- A killed browser, full storage, a damaged stored plan, and Back to a page after another tab's edit. Files with deep nesting, a repeated key or the plan twice, and the same file opened twice.
- Taps at a phone's width, long names, picking on the curve and the charts, and the largest plan with every voltage exactly at its limit, where an edit took 3 s.

### The bug

**6. Tab past a blank leaves the table, so the rest of the row is lost, or sets the tick and stretches the shot.**

- Input: in the example, click CS at 500 ms, and press 5, Tab, Tab, 6, Enter.
- Right answer: CS has 5 kA, PF1 is left alone, and PF2 has 6 kA. README.md says to type target currents and leave the rest blank, with keys like a spreadsheet's. There Tab moves one cell whether or not anything was typed, as the first Tab does here.
- What it did: the second Tab left the table. The 6 was dropped with no notice, PF2 still has -6 kA, and Enter chose DIV's failure.
- A longer row does more harm. Choose New, "Blank shot on these coils", and add two coils. In Currents, click "Add a time…", and type 200, Tab, Tab, 2, Tab, 3, Tab, 4, Tab, 5, Tab, 6, Tab, 7, Enter. That should be a row at 200 ms, with CS blank and 2 to 7 kA in the others. All six currents were lost. The 6 became the tick, which is still 6 after a reload, and the 7 stretched the row's time to 207 ms.

### For the owner to decide

Each of these was seen, and may be as intended.

- **A blank in a pasted row of couplings erases its mirror.** In the example, paste the last row of the upper triangle, which is four blanks and 2.2, at DIV's coupling to CS. All of DIV's couplings become 0 both ways, and its voltage failure goes, with no warning. So a triangle is safe to paste whole, but not in pieces.
- **Neither Tab nor Enter goes on to the start of the next row.** On DIV at 500 ms, 6, Tab, 1500, Tab overwrites the 6 with 1500 kA. On CS at 250 ms, 1, Tab, 2, Enter, 3, Tab, 4, Enter puts the 3 and 4 in PF1 and PF2, where a spreadsheet goes back to CS.
- **Looking at another tab ends a half-typed entry.** Type 1 in a cell, go to another of the browser's tabs, come back, and type 2.5, Enter. The cell has 2.5 kA, and not 12.5.
- **A paste joins a number too, after one click on the current cell.** Click CS at -100 ms, click it again, paste a spreadsheet's 5 and press Enter. The 20 becomes 205 kA. The first review saw this with typing.
- **A crash can lose the tick, though it keeps the plan.** Set the tick to 10, change a current, and kill the browser 2 s later. The current is kept, but the tick is 1 again with no notice, and PF3's cure is 45 ms.
- **Resistance can be blamed for more than it's shown to take.** A lone coil has 10 mΩ, 2 mH and ±100 V, with 0, a blank and 15 kA at 0, 100 and 300 ms. In the first interval its contribution is 50.0 V, above "However slow the ramp, resistance alone takes 150.0 V." The 150 is what it nears as a stretch moves the blank, which the page doesn't say.
- **A small failure's only cause can read as 0.0 V.** A has 0 mΩ and 0 to 300 V, and is idle. It's coupled by 0.001 mH to B, which goes from 0 to -3 kA in 100 ms. A fails at -0.03 V, and B's contribution is "0.0".
