# Reviews

## 2027-01-08, of 97d5e70

### What was tried

The built page was driven in Chromium, with a mouse, the keyboard and an emulated touch screen, mostly at 1280 by 800 and 390 wide.

- 138 random herds, with up to 40 harsh winters, were compared with a separate model: the year's sum, about 5,000 buttons, 400 cards and the pyramid's counts. Only bug 2 made a difference, and no button was cut off.
- Odd names and entries, damaged links, double presses, and stops in years 0 and 40 and in years that follow each other.
- Two tabs, reloads, a browser that's quit or killed, storage that's full, blocked or damaged, and a clipboard that refuses.

No wrong count or wrong blame was found.

### Bugs

**1. Saving or keeping the open lesson throws away its unsent entries.**

- *Input:* Save the settled herd as "A". In Edit herd, change the females aged 0 from 22 to 1, and press Escape. Pick winter 3. In Lessons, press Save lesson and Replace it. Open Edit herd again.
- *Right answer:* The box has 1, or the guide was warned first. README.md says that unsent entries are kept "until they're gathered or canceled", and that those in a lesson "last while it's open". "A" was never closed.
- *What it did:* The box has 22, and nothing is said. The entries are in neither the lesson nor the editor. The same happens to entries in a link's lesson when Keep this lesson is pressed.

**2. On a wide touch screen, tapping a notch in the chart's top row switches a winter.**

- *Input:* Use a touch screen at 1280 by 800 or 1024 by 768, with the settled herd and winter 1. Tap the very middle of the chart's blue cell for age 15 in year 16.
- *Right answer:* Year 16, with the card "3 missing at age 15", and the same winters. README.md says to "click or tap" a notch on the chart to follow it. A mouse does that, and so does a tap at 390 wide, or one row lower.
- *What it did:* It stayed in year 0, showed no card, and made winter 16 harsh. In a lesson, that also marks it "changed" and puts its stops away. This was seen with Chromium's emulated touch, and not on a real screen.

### For the owner to decide

Each of these was seen. README.md allows it or doesn't say, but it could hurt a guide.

1. **Should Save lesson keep the stops of a lesson that's open but not kept?** Open a link that has three stops, go to Lessons, and press Save lesson under the name that's filled in. It's kept with no stops, and nothing warns of that. The same steps in a lesson that was deleted while open lose the last copy of its captions. Keep this lesson does keep them. Saving a kept lesson under a new name leaves its stops behind too, so it can't be renamed.
2. **Should a gathered herd outlast a crash, as lessons do?** Change the females aged 0 to 60, gather the 355 bison, and kill the browser 20 seconds later. It comes back with the settled 317, and the entries are gone too.
3. **Should Undo replace a herd that was gathered after Start over?** In a lesson, gather "An aging herd", press Start over, gather a herd of your own, and press Undo. The aging herd comes back, and yours is lost unasked. A winter that's picked meanwhile is kept.
4. **Should a caption be harder to lose?** Escape throws away one that's half written, though it keeps a half-entered herd. Remove stop neither asks nor offers Undo.
5. **Should a link with one wrong character be refused?** One such link opened as the same lesson, with 318 bison in place of 317.
6. **Is it enough that two tabs rarely save at the same instant?** When they were made to, one of the two lessons was lost in each of five tries. README.md names this gap.
7. **May a notice cover the editor's buttons?** At 1280 by 800, Start over's Undo hides Gather this herd until it goes or is dismissed.
