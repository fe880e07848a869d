# Reviews

## 2027-01-09, of af1a4bc

Two bugs, both in the page. None was found in the puzzles or the proved rules.

### What was tried

All of it was on the built site, in Chromium.

- **276 camps,** including the first and last of each level. A separate solver, given just the tents, trees and clues on the screen, found one answer in each.
- **150 random steps in each of those camps,** compared with a separate model of Watch, crosses, marks, blinks, Draw last arrows, Carry blinks, Trace back, Undo, Redo and Start over. The counselor's beats and hints were checked too, and hints then solved every camp from the mess.
- **By mouse, keys and touch,** from 320 to 1920 pixels wide: pressing twice, dragging through a tree or from Ada, Escape during a drag, shortcuts in a dialog, last arrows that are red and rejected together, and the closing ripple.
- **Links and saving:** damaged links, Back, two tabs, a tab that leaves and returns, full storage, damaged saves, and 2,000 saved camps, where a move took a quarter of a second.

No other browser was tried, and nobody has listened to the sound.

### Bugs

**1. In the two-column layout, a press can move the chart, so the next press fills in another tent's square.**

- **Input.** Open Cub 1 with no notes, at 1280 by 800. Cross off Ben → Dev, Cleo → Dev and Edie → Finn, and press Draw last arrows. Scroll to the bottom, to read the end of the counselor's speech. Press Finn's beat 2, wait a second, and press again without moving the pointer.
- **Right answer.** Finn's beat 2 is dark, and no other square changes. How to play says to press "again for dark", and README.md says that no press moves the chart from under a finger.
- **What it did.** The chart dropped 47 pixels after the first press. Finn's beat 2 is lit, and so is **Edie's**. On a touch screen of 1024 by 768 it dropped 123 pixels, and the second tap lit Ben's. With a quick double press, the second is lost and Finn's stays lit. At 390 by 800 it was right.
- **Also.** In Ranger 7 at 1280 by 800, pick Ivo, scroll to the bottom to see all five neighbors, and press Gus's name on the chart. The chart drops 98 pixels.

**2. One saved entry that can't be read loses another camp's notes, if a tab was already open.** It takes another version of the page, or a hand edit, to write such an entry.

- **Input.** Open Cub 1 in a new browser. From a second tab, save site/src/samples/progress.json under the key `who-watches-which-tent`, with `"scout"` changed to `"guide"`, as a version with another level would write it. In the first tab, draw Dev → Ada, and then open `?level=ranger&camp=4242`.
- **Right answer.** Ranger 4242 has its 2 arrows, 1 mark and 26 blinks. README.md says that an entry that can't be read costs no other camp its notes. It does have them if Cub 1 is opened after that save.
- **What it did.** It has no arrows, no marks and 22 blinks, and there was no warning. The old text is still under `who-watches-which-tent.unread`, but nothing on the page brings it back.

### For the owner to decide

- **Should Undo have limits that README.md doesn't give?** It says that Undo lasts until a reload or a visit to another camp, and Start over relies on Undo. But Undo also stops after 300 steps, and is cleared when another tab makes a move in the same camp. After Start over, one cross in a second tab put the old notes out of reach.
- **Should a save that can't be read at all get a notice?** With its last character cut off, all the notes are set aside without a word, and kept only under the `.unread` key. Quietly setting notes aside has been accepted only for those that don't fit their own camp.
