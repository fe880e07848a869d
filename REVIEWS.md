# Reviews

Bugs 1 to 4 below have been fixed. The owner has answered their questions, and README.md has the answers.

## 2027-01-09, of af1a4bc

Two bugs, both in the page. None was found in the puzzles or the proved rules.

### What was tried

All of it was on the built site, in Chromium.

- **276 camps,** including the first and last of each level. A separate solver, given just the tents, trees and clues on the screen, found one answer in each.
- **150 random steps in each of those camps,** compared with a separate model of Watch, crosses, marks, blinks, Draw last arrows, Carry blinks, Trace back, Undo, Redo and Start over. The counselor's beats and hints were checked too, and hints then solved every camp from the mess.
- **By mouse, keys and touch,** from 320 to 1920 pixels wide: pressing twice, dragging through a tree or from Ada, Escape during a drag, shortcuts in a dialog, last arrows that are red and rejected together, and the closing ripple.
- **Links and saving:** damaged links, Back, two tabs, a tab that leaves and returns, full storage, damaged saves, and 2,000 saved camps, where a move took a quarter of a second.

No other browser was tried, and nobody has listened to the sound.

### Bugs

**1. In the two-column layout, a press can move the chart, so the next press fills in another tent's square.**

- **Input.** Open Cub 1 with no notes, at 1280 by 800. Cross off Ben → Dev, Cleo → Dev and Edie → Finn, and press Draw last arrows. Scroll to the bottom, to read the end of the counselor's speech. Press Finn's beat 2, wait a second, and press again without moving the pointer.
- **Right answer.** Finn's beat 2 is dark, and no other square changes. How to play says to press "again for dark", and README.md says that no press moves the chart from under a finger.
- **What it did.** The chart dropped 47 pixels after the first press. Finn's beat 2 is lit, and so is **Edie's**. On a touch screen of 1024 by 768 it dropped 123 pixels, and the second tap lit Ben's. With a quick double press, the second is lost and Finn's stays lit. At 390 by 800 it was right.
- **Also.** In Ranger 7 at 1280 by 800, pick Ivo, scroll to the bottom to see all five neighbors, and press Gus's name on the chart. The chart drops 98 pixels.

**2. One saved entry that can't be read loses another camp's notes, if a tab was already open.** It takes another version of the page, or a hand edit, to write such an entry.

- **Input.** Open Cub 1 in a new browser. From a second tab, save site/src/samples/progress.json under the key `who-watches-which-tent`, with `"scout"` changed to `"guide"`, as a version with another level would write it. In the first tab, draw Dev → Ada, and then open `?level=ranger&camp=4242`.
- **Right answer.** Ranger 4242 has its 2 arrows, 1 mark and 26 blinks. README.md says that an entry that can't be read costs no other camp its notes. It does have them if Cub 1 is opened after that save.
- **What it did.** It has no arrows, no marks and 22 blinks, and there was no warning. The old text is still under `who-watches-which-tent.unread`, but nothing on the page brings it back.

### For the owner to decide

- **Should Undo have limits that README.md doesn't give?** It says that Undo lasts until a reload or a visit to another camp, and Start over relies on Undo. But Undo also stops after 300 steps, and is cleared when another tab makes a move in the same camp. After Start over, one cross in a second tab put the old notes out of reach.
- **Should a save that can't be read at all get a notice?** With its last character cut off, all the notes are set aside without a word, and kept only under the `.unread` key. Quietly setting notes aside has been accepted only for those that don't fit their own camp.

## 2027-01-09, a second look, of d4fe819

Two more bugs, both in the page, and again none in the puzzles or the proved rules. The code hasn't changed since the review above, so its bugs are still open, and the numbers go on from there.

### What was tried

It was on the built site, in Chromium, except where it says otherwise.

- **Presses that the page moves under:** each tent in 40 Ranger camps after scrolling down, a second tap after the solving move at 18 screen sizes, quick taps on neighboring squares, and buttons next to a tooltip.
- **The extremes,** found by a search outside the browser: a tent with eight neighbors on a phone (Ranger 651), a chain of nine (Ranger 21), and the slowest of 5,000 Ranger camps to make (3075), which opened in a tenth of a second. In Ranger 21 the ripple lit the right tents on each beat, and started one note for each.
- **Keys and fingers:** shortcuts after a button disables itself, in the mischief switch and in capitals, two drags at once, and Undo and Hint during a drag.
- **Getting about:** the site in a subfolder, odd camp numbers, a typed number left without Enter, and 69 quick presses of Next camp. The address lagged after those, and then caught up.
- **The browser's settings:** storage blocked, storage cleared by another tab, a frozen tab, high contrast, and larger text from 280 to 1280 pixels wide.
- **The rules as JavaScript.** The tests of puzzle, board, hints, ways, trails and last_arrows pass with `stet test --js`, including the camps' fingerprints.

No other browser, real phone or screen reader was tried, and still nobody has listened to the sound.

### Bugs

**3. One click on a tent, with no drag, can replace its right arrow with a wrong one.** Like bug 1, it takes the two-column layout, scrolled down. But it's on the map, and needs no second press.

- **Input.** Open Ranger 13 with no notes, at 1280 by 800. Draw Hana → Finn, which is right. Pick Dev, and scroll to the bottom to see all five neighbors. Click the middle of Hana's tent, without moving the mouse.
- **Right answer.** Hana is picked, and the notes don't change. README.md and How to play say that an arrow is drawn by a drag, by Watch or by Draw last arrows.
- **What it did.** The map dropped 98 pixels, and Hana → Finn became **Hana → Ivo**, which is wrong, and was saved. The counselor said, "If that arrow is right, Hana is a mischief maker".
- **How often.** In 11 of Ranger 1 to 40, after picking the tent with the most neighbors and scrolling down, a click on some other tent drew an arrow or had one rejected. It can go unnoticed: in Ranger 36, after picking Finn, a click on Ivo draws Ivo → Hana, and she says "Nothing clashes so far".
- **Also.** On a touch screen of 1024 by 768, in Ranger 10, pick Ben, scroll to the bottom and tap Ada's tent. That opens **Cub 1**. Back returns to Ranger 10, but with nothing to undo, so notes that Start over had just cleared were gone for good.

**4. On an upright tablet, a second tap on Carry blinks rubs out a blink of the camp that the first tap solved.** This is in the one-column layout, and it's minor, since Undo mends it.

- **Input.** Open Cub 1 with no notes, on a touch screen of 800 by 1280. Draw Dev → Ada, Ben → Dev, Finn → Ada, Edie → Finn and Cleo → Ben, and mark Cleo. Scroll to the bottom, tap Carry blinks, and tap the same spot half a second later.
- **Right answer.** The camp stays solved, with 48 blinks. The player pressed no square, and a second press of Carry blinks has nothing to do.
- **What it did.** The first tap solved the camp, and the page jumped 182 pixels to show the map. The second made Dev's beat 1 blank, which left 47 blinks. The ending gave way to "Nothing clashes so far". A quick double tap did no harm, and nor did a slow one at 390 by 800.

### For the owner to decide

- **Should Watch say beside the button that it was rejected, as Carry blinks and Draw last arrows do?** In Ranger 7 at 390 by 800, draw Juno → Ivo, pick Ivo, and scroll until the lookout is at the top, with the chart below it. Press Watch beside Juno. It's rejected for a loop, but the counselor is off the screen, so the button looks dead.
- **Should the page work in high contrast?** With forced colors on, a clue looks just like the player's own blink. Hint says "Look for the red rings on the chart", and there are no rings, only a small × on each wrong blink.
