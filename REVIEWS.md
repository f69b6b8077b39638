# Reviews

## 2027-01-08, of 97d5e70

### What was tried

The built page was driven in Chromium, with a mouse, the keyboard and an emulated touch screen, mostly at 1280 by 800 and 390 wide.

- 138 random herds, with up to 40 harsh winters, were compared with a separate model: the year's sum, about 5,000 buttons, 400 cards and the pyramid's counts. Only bug 2 made a difference, and no button was cut off.
- Odd names and entries, damaged links, double presses, and stops in years 0 and 40 and in years that follow each other.
- Two tabs, reloads, a browser that's quit or killed, storage that's full, blocked or damaged, and a clipboard that refuses.

No wrong count or wrong blame was found.

### Bugs

**1. Saving or keeping the open lesson throws away its unsent entries.**

- *Input:* Save the settled herd as "A". In Edit herd, change the females aged 0 from 22 to 1, and press Escape. Pick winter 3. In Lessons, press Save lesson and Replace it. Open Edit herd again.
- *Right answer:* The box has 1, or the guide was warned first. README.md says that unsent entries are kept "until they're gathered or canceled", and that those in a lesson "last while it's open". "A" was never closed.
- *What it did:* The box has 22, and nothing is said. The entries are in neither the lesson nor the editor. The same happens to entries in a link's lesson when Keep this lesson is pressed.

**2. On a wide touch screen, tapping a notch in the chart's top row switches a winter.**

- *Input:* Use a touch screen at 1280 by 800 or 1024 by 768, with the settled herd and winter 1. Tap the very middle of the chart's blue cell for age 15 in year 16.
- *Right answer:* Year 16, with the card "3 missing at age 15", and the same winters. README.md says to "click or tap" a notch on the chart to follow it. A mouse does that, and so does a tap at 390 wide, or one row lower.
- *What it did:* It stayed in year 0, showed no card, and made winter 16 harsh. In a lesson, that also marks it "changed" and puts its stops away. This was seen with Chromium's emulated touch, and not on a real screen.

### For the owner to decide

Each of these was seen. README.md allows it or doesn't say, but it could hurt a guide.

1. **Should Save lesson keep the stops of a lesson that's open but not kept?** Open a link that has three stops, go to Lessons, and press Save lesson under the name that's filled in. It's kept with no stops, and nothing warns of that. The same steps in a lesson that was deleted while open lose the last copy of its captions. Keep this lesson does keep them. Saving a kept lesson under a new name leaves its stops behind too, so it can't be renamed.
2. **Should a gathered herd outlast a crash, as lessons do?** Change the females aged 0 to 60, gather the 355 bison, and kill the browser 20 seconds later. It comes back with the settled 317, and the entries are gone too.
3. **Should Undo replace a herd that was gathered after Start over?** In a lesson, gather "An aging herd", press Start over, gather a herd of your own, and press Undo. The aging herd comes back, and yours is lost unasked. A winter that's picked meanwhile is kept.
4. **Should a caption be harder to lose?** Escape throws away one that's half written, though it keeps a half-entered herd. Remove stop neither asks nor offers Undo.
5. **Should a link with one wrong character be refused?** One such link opened as the same lesson, with 318 bison in place of 317.
6. **Is it enough that two tabs rarely save at the same instant?** When they were made to, one of the two lessons was lost in each of five tries. README.md names this gap.
7. **May a notice cover the editor's buttons?** At 1280 by 800, Start over's Undo hides Gather this herd until it goes or is dismissed.

## 2027-01-08, of 7080169

### What was tried

This looked where the review above didn't. The released page was driven in Chromium, with a mouse, the keyboard and an emulated touch screen, from 320 to 1920 wide.

- 70 random herds were compared with a separate model: every row of All years, the editor's warning of the ceiling, and, for 414 notches, the chart's trails and the words of the pyramid's tags. Nothing differed.
- Unsent entries that meet another tab's herd, a starting herd, Start over, a bad entry or a long wait. Numbers written as in other languages.
- Taps on the pyramid's counts and the chart's rows, sorting All years, the keys, Back and Forward, dark mode, reduced motion, and eight deletions in a row.
- A restart of the browser's graphics. The largest herd with 40 harsh winters, which played at 60 frames a second. 1,600 presses in one tab, which didn't slow it.

No wrong count or wrong blame was found. The code hasn't changed since the review above, so its bugs and questions are still open, and the numbers here go on from there.

### Bugs

**3. Unsent entries take on another tab's rates, and the guide isn't told.**

- *Input:* Open two tabs with the settled herd, before typing in either. In the first, open Edit herd, change the females aged 0 to 50, and press Escape. In the second, change "Percent of adult cows who calve" from 51 to 99, and gather. In the first, open Edit herd, and press Gather this herd.
- *Right answer:* The guide is told that the herd has changed. README.md says of unsent entries: "If another tab saves a herd meanwhile, the guide is told". If the editor is left open, the first press is stopped with such a message.
- *What it did:* The box has 99, under the words "You typed this earlier". The first press gathers 345 bison at 99%, and nothing is said of the change. The mild herd then has 497 in year 40, where the entries as they were left gave 330. A reload in between makes no difference.

**4. Every bison vanishes when the browser's graphics restart.**

- *Input:* Open the page where canvases are drawn by the GPU, and let the herd gather. Restart the GPU process, as a browser does after a fault in its graphics driver. Here that was DevTools' `Browser.crashGpuProcess`, in Chromium with `--use-angle=swiftshader --enable-unsafe-swiftshader --ignore-gpu-blocklist --enable-gpu-rasterization`, and not on a real GPU.
- *Right answer:* The animals come back with the rest of the picture. README.md promises "one figure for each animal", and an exhibit may run all day with nobody to reload it.
- *What it did:* The prairie, bars, counts and chart come back, but no living or pale figure does. The page says "Every figure is one bison" beside empty rows. They were still empty after a minute, a harsh winter, Start over, and gathering the herd again. A reload brought them back.

**5. On a phone, Let them graze lies over the oldest males' count, and takes its taps.**

- *Input:* Use a touch screen at 390 by 844, with the settled herd and winter 1, in year 15. Tap the middle of the males' "1 missing" at age 15.
- *Right answer:* The count is clear, and the tap gives the card "4 missing at age 15". README.md says to "click or tap" a notch to follow it. A tap on the females' count in that row does, and so did a tap on every other gap's count.
- *What it did:* The button covers part of the count. The tap sent the herd out to graze, and showed no card. At 360 wide the button covers most of "0 alive". With 60 of each age and sex it washes out the number itself, and takes the tap at 1024 by 768 too. This was seen with emulated touch.

### For the owner to decide

Each of these was seen.

8. **Should Close lesson ask before it drops a herd that was gathered in the lesson?** Saving opens the lesson, so a guide's next edits are made in it. Save "A", gather 355 bison, and press Close lesson. Both the guide's own herd and "A" have 317, with no question and no Undo. Start over does offer Undo for the same loss.
9. **May unsent entries expire?** With the clock set 170 days ahead they were there, and at 200 days they were gone without a word. Stet erases a draft that nobody has opened for six months, which could be a center's closed season. README.md says that they're kept "until they're gathered or canceled".
10. **Should two tabs' counts clash only where the same box was changed?** One tab changes the females aged 0, and another gathers a change to the males aged 5. The first is told "Groups: This changed while you were editing", and isn't shown what changed. Keep mine and Use theirs each take all 32 counts, so one of the two changes is lost.
11. **May another tab's entries fill the editor?** If one count is left unsent in a tab, Edit herd in a second tab that was already open begins with a list of all 32. At 1280 by 800 no box is in sight, and nor are Continue here and Discard, until the guide scrolls past it.
