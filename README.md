# Who Watches Which Tent

This is a campsite puzzle. After lights out, Ada blinks an eight-beat message, and every other child repeats the one tent that they watch, a beat late. A few mischief makers swap light for dark. From a map and a mostly empty chart of the blinking, you work out who is watching whom, and then see the message ripple through the camp. There are three levels of 99,999 camps each.

## Solve your first camp

Run this, and open http://127.0.0.1:8080/?level=cub&camp=1.

    stet run --watch

1. Press Dev's tent. The *lookout* lines Dev's blinks up with those of the tents in view, which are Dev's *neighbors*.
2. Press **Trace back**. The counselor says that Dev can't be watching Ben or Cleo, who only get the message through Dev. Press **Cross them off**, and then **Draw last arrows**, which draws Dev → Ada.
3. Press Edie's tent, and then **Watch** beside Ada. It's rejected, since Edie would copy on one beat and swap on another. So press **Watch** beside Finn.
4. That leaves Finn only Ada, so drag from Finn's tent to Ada's. Press **Carry blinks** to fill in what follows from your arrows.
5. Drag from Cleo to Dev. That's rejected too, so Cleo watches Ben, and Ben has to watch Dev. Drag from Ben to Dev, and press **Carry blinks**.
6. Drag from Cleo to Ben. The arrow turns red, because Cleo's blinks are the opposite of Ben's. Press **Mark Cleo**, and then **Carry blinks**.

The counselor says, "Solved! Ada said, “One more ghost story”".

## The page's rules

Your *notes* are your arrows, crosses, mischief marks and blinks, including carried ones. A note is *right* if it matches the answer. Once a mischief maker has an arrow, a missing mark counts as a wrong one.

### The chart and the ending

- The message repeats all night, so beat 1 follows beat 8. Only the closing ripple starts from darkness.
- You fill in a blink by pressing its square.
- A camp is solved when every arrow, mischief maker and blink is right. The number of mischief makers is shown, but is never needed.
- The map plays as the page opens, unless the device asks for less motion. Once it's still, only you start it, which the solving move does too.

### Arrows and crosses

- You draw an arrow by pressing Watch, or by dragging from the watcher to the watched. A press on a tent becomes a drag after 16 pixels. Short of that it only picks the tent, and never changes the notes or opens another camp.
- An arrow is rejected only if what's on the page rules it out, and never by a look at the answer. So a wrong one can stay. It turns *red* once some beat on the chart doesn't fit it, given its watcher's mark.
- A rejection gives its reason. It names a copied beat and a swapped one, lights up a tree, lists a loop's chain, or says that Ada watches nobody.
- The × beside Watch crosses a neighbor off. A cross goes one way, and is always accepted. It erases that arrow, and drawing the arrow lifts it.
- A rejection that has beats offers a cross, even if they're your own blinks, so that cross can be wrong. An arrow that turns red later gets no such offer.

### Draw last arrows

- A *last arrow* goes from a tent that has no arrow to its only neighbor that isn't crossed off. The button, or D, draws them all in one step. It sets no marks, carries no blinks, and leaves the picked tent picked.
- They're tried in the chart's order, and judged just as Watch would be. So of those that would make a loop, the last is left out. A rejected one doesn't stop the others, and leaves the button enabled.
- If a new arrow is red, the counselor's heading is about that: the picked tent's, or else the first. Otherwise she lists what was drawn, even if an older arrow is red or someone is cut off, and the first rejection has the heading, if there is one. She gives the reason for every rejection, but offers a cross only for one that has the heading.

### Carry blinks

- It fills in every blank that follows from your arrows, leaving out red ones. It writes nothing while the notes *disagree*: two filled squares can't both be so, given the arrows that join their tents and those watchers' marks.
- The counselor says so only when you try to carry, and never by a look at the answer. She names two such squares with the fewest arrows between them, and lists those arrows, without guessing what's wrong. They stand out in yellow while her reply lasts.

### Trace back and Hint

- A *way back* to Ada follows each tent's arrow, or if it has none, any neighbor that isn't crossed off. A tent that has no way back is *cut off*, and the counselor says so unasked. It's shaded only while she names it, so not while she speaks of a red arrow or replies to something else.
- Trace back shades the tents whose every way back goes through the picked one, which can't be watching them. That includes those that aren't neighbors, or are already crossed off. If it names nobody, the heading says that there's nothing to cross off, and doesn't speak of the notes.
- Hint finds a mistake, or names the next tent to look at, and explains it if you ask.
- If the explanation needs a cross that you haven't made, Hint gives you that first. It's the first view that the chart rules out, on a shortest way back from the neighbor, even if that neighbor is already crossed off.

### What the counselor says and shows

- She says "can't be watching" only when trees, the clues alone or being the sender rule the arrow out. If her reason rests on your arrows, crosses or blinks, the heading says so, whether it's about a rejection, a red arrow, a mark or Trace back. A rejection also says which of its beats are your own blinks.
- The chart rings every square that she speaks of. A lookout has only each = and ≠ that compares the picked tent with a neighbor that it might watch. Wrong and disagreeing blinks are ringed in both.
- Her reply lasts until the next move, hint or change of tent. She may be out of sight, so for as long, a refused move has a notice by its button:
  - Carry blinks has "Your notes disagree". The other two show only on a narrow screen or a touch screen.
  - Draw last arrows has a count of the rejected arrows.
  - Watch, or a drag to that neighbor, has a notice that the arrow was rejected for a loop or for its beats. It lies by the row, over a line of beat numbers that's in the window, and neither moves nor covers a button or a square.

### What a press may move

- A press moves the page only if it solves the camp, takes back a solve or opens another camp. There's always room for the camp's tallest lookout, and a long speech scrolls inside the counselor's panel. The Tab and arrow keys still scroll to what they reach.
- The solving move brings the map into view. If that moves the page, a press within one second and 30 pixels of the solving one does nothing. A later press, one elsewhere and the keys all work as usual.

### Undo

- Undo goes back 300 steps. It's cleared by a reload, a visit to another camp, or another tab's move in the same camp.
- A move that changes nothing, such as a refused one, is no step to undo.
- Start over doesn't ask first, since Undo brings the notes back.

### Links and saved notes

- The address names the camp, so a link gives a friend the same one. Your notes stay in your browser.
- A typed camp number opens on Enter, or when you leave its field, except that a press on a tent drops it.
- A damaged link opens your latest camp. If it has a level or a camp in it, a notice says that it named no camp, and which one is open. That stays until you dismiss it, reload or open another camp.
- Saved notes that don't fit their camp are set aside quietly, and the next move replaces them. That includes an arrow that's also crossed off, or a cross that no button could have made. Notes from before there were crosses open with none.
- A saved entry that can't be read is left out, and every other is kept, whenever it was written, and even if an open tab missed the write. The next save keeps a copy of the old text under `who-watches-which-tent.unread`, which the page never reads. A save that can't be read at all is quietly set aside there too.

### Screens and browsers

- On a phone, Watch, the crosses, Trace back and Draw last arrows are each at least 44 pixels square. The lookout's beat numbers are large and clear of the squares.
- The page has been tried only in Chromium, and Stet's pages are experimental. It isn't made for high contrast, where clues look like your own blinks and rings aren't drawn.

## What is proved

The proofs are about the functions in site/src/rules, on calls that return. None covers the page that calls them, saves the notes, or puts their answers into words. Nor do they say that deduction ever succeeds. One that fixed nothing would pass, and no camp would open.

- **Two tents can see each other** exactly when no point of the straight line between them touches a tree.
- **Each camp has just one answer.** In it, everyone but Ada repeats one tent in view, a beat late, and every chain leads back to her. The clues agree with it, and fill less than half of the chart. Each puzzle is checked for all this as it's made, and thrown away if it fails. The deduction that checks it never rules out anything that could be true.
- **The board** never has an arrow through a tree, a loop of arrows, a changed clue or an arrow that's also crossed off, even after saved notes are loaded. Trees and loops are checked as each arrow is drawn. The check on loaded notes never refuses or alters those that were made in that camp.
- **A move** changes just the arrow, cross, mark or square that it names, except that a cross erases its own arrow, and an accepted arrow lifts its own cross. A rejected arrow changes nothing.
- **A rejection is true.** Its beats do rule the arrow out, a tree is in the way, the listed arrows would make a loop with it, or the watcher is Ada. No arrow is accepted while beats on the chart rule it out.
- **A right arrow** is never rejected while your arrows and blinks are right. If one is rejected or ruled out, that's always put down to your own notes, and never to a tree, the clues or being the sender.
- **Draw last arrows** tries exactly the last arrows, in the chart's order. Each is drawn, unless beats on the chart rule it out or it would close a loop. It changes no cross, mark or blink, and no arrow that was already drawn. While the arrows and crosses are right, so is each one that it draws, and if the blinks are right too, none is rejected.
- **Carry blinks** fills in exactly the blank squares that follow from the arrows that aren't red, unless it's refused. It always ends, changes nothing else, and never turns an arrow red. While the arrows, marks and blinks are right, so is all that it writes. A right arrow that lacks its mark can carry wrong blinks.
- **A refusal to carry** comes exactly when there's no way to fill in the chart that fits the arrows that aren't red, with their marks. It changes nothing. It names two filled squares and lists no red arrow, and one of those squares, arrows or watchers' marks really is wrong.
- **Cut off** means exactly that a tent has no way back. If any are, one of them really has a wrong arrow or cross, so right arrows and crosses cut nobody off.
- **Trace back** finds exactly the tents described above, and which are neighbors that aren't crossed off, unless someone is cut off. While the arrows and crosses are right, it never offers to cross off the true arrow. If it says that trees alone are the reason, its offer is right whatever the notes are.
- **Solved** means exactly what's said above, whatever is crossed off.
- **A hint** never calls something wrong that's right. It points out a wrong arrow or mark, then a wrong cross, then a wrong blink, before it suggests a move. It calls a mark missing only on a tent that has an arrow.
- **A hint's move is right,** whether it's an arrow with its mark, or a cross. A cross is new, and its beats do rule that view out. For an arrow, each other neighbor is ruled out by beats on the chart, or has no way back except through the watcher, which is checked on every call.

## What is only tested

Every other rule above is only tested. That includes all that the page draws and says, dragging, Undo, saving and the address. The tests turn the sound on, but nobody has listened to it. They make random presses at random depths on six screens, and play whole camps at four widths, to see that nothing moves. They also check these things:

- **Every seed gives a puzzle.** The tests sample seeds, and check each with a separate solver. All 299,997 camps were once checked that way by hand, and solved from no notes with today's hints.
- **A link or saved notes go on naming the same camp.** The tests have fingerprints of 200 camps of each level, and open a fixed link and fixed saved notes. A change to other camps would get through, and the owner accepts that limit.
- **Hints lead to the answer from any mess,** and their explanations are true, including the beat that shows a mark. That there's a cross to offer whenever one is needed is checked on every call.
- **Crosses** don't change which arrows are rejected or red, or which tent a hint goes on to. One that a hint offers is on a way back that its explanation will deny.
- **Every = and ≠ in a lookout is true** of the two squares that it lines up, in random play at each level.
- **A slow search of every path agrees** about when Trace back rests on your notes, and about the nearest squares that disagree and the arrows between them.

## The code

    stet test       # runs the tests, many of which need Chromium
    stet prove      # proves the claims
    stet release    # does both, and writes the site to site/dist

| In site/src | What it has |
|-|-|
| rules/night.stet | The rules of the game. Start here |
| rules/geometry, camp, chart, arrows | Lines of sight, rows of blinks and chains |
| rules/deduction, hints | What can be worked out without guessing |
| rules/level, pitching, planting, puzzle | From a seed to a puzzle. A change here, or to what deduction can find, changes the camps that links and saved notes refer to, and fails puzzle.tests |
| rules/board.stet, rules/board/ | The board, with parts for its notes, moves, spec functions and lemmas |
| rules/last_arrows | Draw last arrows |
| rules/trails | Finding two squares that disagree |
| rules/ways | Ways back to Ada, who's cut off, and Trace back |
| rules/*_proofs | The other lemmas |
| game, playback, chimes, commands | The game's state, the blinking map, its sound and the shortcuts |
| solving_press | The guard against a second press on the spot that solved a camp |
| places, travel | Which camp is open |
| progress, unread | Saved notes, and the copy of a damaged save |
| speech/, names | What the counselor says. Start with remark.stet |
| app, views/ | The page, and its map, chart and panels |
| playing.tests, rules/sketches.tests | The tests' shared helpers |
| layout.tests, notices.tests | The tests that span several views |

The page is written in Stet, and uses its look, icons, dialog, toasts, tooltips, shortcuts and undo. A rejected Watch's notice isn't a toast, which would cover the squares in its corner. The page leaves out extra/data_table and its grid, which sort, filter and edit records as text. The chart is a game board, whose rows never move and whose squares each have three states.
