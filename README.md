# Who Watches Which Tent

A campsite puzzle. After lights out, Ada blinks a message, and every other child repeats the one tent that they watch, a beat late. A few mischief makers swap light for dark. From a map and a mostly empty chart of the blinking, work out who is watching whom. Then see the message ripple through the camp.

- **Pick a tent** to line its blinks up with those of the tents that it can see.
- **Cross off** a neighbor that you've ruled out, with the × beside Watch. A cross goes one way, and is always accepted. It erases that arrow, and drawing the arrow lifts it.
- **Trace back** to shade the tents whose every way back to Ada goes through the picked one, which can't be watching them. A *way back* follows each tent's arrow, or if it has none, any neighbor that isn't crossed off. A tent that has no way back is *cut off*, and the counselor says so unasked.
- **Draw an arrow** by dragging from the watcher to the watched, or by pressing Watch.
- **Draw last arrows,** or press D, to draw every *last arrow* in one step: from each tent that has no arrow, to its only neighbor that isn't crossed off. It sets no marks and carries no blinks.
- **Fill in blinks** by pressing the chart's squares, or let Carry blinks fill in all that follow from your arrows.
- **Hint** finds a mistake, or names the next tent to look at, and explains it if you ask. If the explanation needs a cross that you haven't made, it gives you that first.

There are three levels of 99,999 camps each. The address names the camp, so a link gives a friend the same one. Your notes stay in your browser.

    stet run --watch    # serves it at http://127.0.0.1:8080
    stet test           # some of the tests need Chromium
    stet prove
    stet release        # writes the site to site/dist

It's written in Stet, whose pages are experimental. This one has been tried only in Chromium. It isn't made for high contrast, where clues look like the player's own blinks and rings aren't drawn.

## Where the spec is silent

- **What does a watcher show on the first beat?** The eight-beat message repeats all night, so beat 1 follows beat 8. Only the closing ripple starts from darkness.
- **When is an arrow rejected?** Only when what's on the page rules it out, and never by a look at the answer. So a wrong arrow can stay, and turns red once the chart clashes with it.
- **Does every rejection have beats?** One for the chart has two: a beat that's copied and a beat that's swapped. It says if they rest on your own blinks. One for a tree lights up the tree, one for a loop lists the chain, and one from the sender says that she watches nobody.
- **When does the counselor say "can't be watching"?** Only when trees, the clues alone or being the sender rule the arrow out. If her reason rests on the player's own arrows, crosses or blinks, the heading says so, for a rejected arrow, a red one, a mischief mark or Trace back. Carried blinks count as the player's.
- **Which rejections offer a cross?** Any that has beats, even if they're the player's own blinks, so that cross can be wrong. An arrow that turns red later wasn't rejected, and gets no such offer. After Draw last arrows, only a rejection that has her heading does.
- **What if the counselor is out of sight when Watch is rejected?** On a narrow screen or a touch screen, a notice by that neighbor's row says that the arrow was rejected, for a loop or for its beats. It lies over a line of beat numbers that's in the window, and lasts as long as her reply. A dragged arrow to a neighbor gets it too.
- **What if Trace back names nobody?** Her heading says that there's nothing to cross off, and doesn't speak of the notes. Tents that aren't neighbors, or are already crossed off, are still shaded.
- **Are cut-off tents always shaded?** Only while the counselor is naming them, so not while she speaks of a red arrow or replies to something else.
- **Which cross does Hint offer?** The first view that the chart rules out, on a shortest way back from the neighbor. It does so even if that neighbor is already crossed off, since the explanation still speaks of its way back.
- **What if a last arrow would be rejected?** It's rejected, just as if you'd pressed Watch, and the others are still drawn. They're tried in the chart's order, so of those that would make a loop, the last is left out. The button stays enabled for a rejected one, and a press that draws nothing is no step to undo. On a narrow screen or a touch screen, a notice beside the button says how many were rejected.
- **What does the counselor say after Draw last arrows?** If an arrow that it drew is red, she speaks of that: the picked tent's, or else the first. Otherwise she lists what it drew, even if an older arrow is red or someone is cut off. She also gives the reason for each rejected arrow. Unless a new arrow is red, the first of those has the heading.
- **Which signs does a lookout show?** Only each = and ≠ that compares the picked tent with a neighbor that it might watch. The chart has all that the counselor speaks of. Wrong and disagreeing blinks are marked in both.
- **When is Carry blinks refused?** While the notes *disagree*: two filled squares can't both be so, given the arrows that join their tents and those watchers' marks. Red arrows are left out. It then writes nothing, and is no step to undo. The counselor names two such squares with the fewest arrows between them, and lists those arrows, without guessing what's wrong. They stand out in yellow until the next move, hint or change of tent. For as long, "Your notes disagree" stands beside the button. She says this only when the player tries to carry, and never by a look at the answer.
- **When is a camp solved?** When every arrow, mischief maker and blink is right. The number of mischief makers is shown, but is never needed.
- **Does Start over ask first?** No. It's one press, since Undo brings the notes back. Undo goes back 300 steps, and lasts until a reload or a visit to another camp. Another tab's move in the same camp clears it.
- **What does a damaged link open?** The player's latest camp. If the address has a level or a camp in it, a notice says that the link named no camp, and which one is open. It stays until it's dismissed, the page is reloaded or another camp is opened.
- **What if saved notes don't fit their camp?** They're set aside quietly, and the next move replaces them. That includes notes with an arrow that's also crossed off, or a cross that no button could have made. Notes from before there were crosses open with none.
- **What if a saved entry can't be read?** It's left out, and every other is kept, whenever it was written. The next save keeps a copy of the old text under `who-watches-which-tent.unread`, which the page never reads. A save that can't be read at all is set aside there too, quietly.
- **When is a press on a tent a drag?** Once the pointer has gone 16 pixels. Short of that it only picks the tent, and never changes the notes or opens another camp. So it drops a camp's number that was typed without Enter, which leaving the field in any other way opens.
- **When does a press move the page?** Only if it solves the camp, takes back a solve or opens another camp. The page always has room for the camp's tallest lookout, and a speech that's too long for the counselor's room scrolls inside her panel. The Tab and arrow keys still scroll to what they reach.
- **What if the ending moves the page under a finger?** The solving move brings the map into view. If that moves the page, a press within one second and 30 pixels of the one that solved it does nothing. A later press, one elsewhere and the keys all work as usual.
- **When does the map move by itself?** It plays as the page opens, unless the device asks for less motion. Once it's still, only the player starts it, which the move that solves a camp does too.

## The rules, and how each is kept

A note is *right* if it matches the answer. Once a mischief maker has an arrow, a missing mark counts as a wrong one. An arrow is *red* if some beat on the chart doesn't fit it, given its watcher's mark.

**Proved,** in site/src/rules:

- **Views.** Two tents can see each other exactly when no point of the straight line between them touches a tree.
- **The answer.** Everyone but the sender repeats one tent in view, a beat late, and every chain leads back to the sender. The clues agree with that answer, and fill less than half of the chart. This is checked on each puzzle that's made, and one that fails is thrown away.
- **There's only one answer.** Deduction never rules out anything that could be true, and each puzzle is checked by deduction as it's made. So no other arrows, mischief makers or blinks keep the rules and fit the clues. The tests check this again on a sample of camps, with a separate solver.
- **The board** never has an arrow through a tree, a loop of arrows, a changed clue or an arrow that's also crossed off, even after saved notes are loaded. Trees and loops are checked as each arrow is drawn. The check on loaded notes never refuses or alters those that were made in that camp.
- **A move** changes just the arrow, cross, mark or square that it names, except that a cross erases its own arrow, and an accepted arrow lifts its own cross. A rejected arrow changes nothing.
- **A rejection is true.** Its beats do rule the arrow out, a tree is in the way, the listed arrows would make a loop with it, or the watcher is Ada. No arrow is accepted while beats on the chart rule it out.
- **A right arrow** is never rejected while the player's arrows and blinks are right. If one is rejected or ruled out, that's always put down to the player's own notes, and never to a tree, the clues or being the sender.
- **Draw last arrows** tries exactly the last arrows, in the chart's order. Each is drawn, unless beats on the chart rule it out or it would close a loop. It changes no cross, mark or blink, and no arrow that was already drawn. While the arrows and crosses are right, so is each one that it draws, and if the blinks are right too, none is rejected.
- **Carry blinks** fills in exactly the blank squares that follow from the arrows that aren't red, unless it's refused. It always ends, changes nothing else, and never turns an arrow red. While the arrows, marks and blinks are right, so is all that it writes. A right arrow that lacks its mark can carry wrong blinks.
- **A refusal to carry** comes exactly when there's no way to fill in the chart that fits the arrows that aren't red, with their marks. It changes nothing. It names two filled squares and lists no red arrow, and one of those squares, arrows or watchers' marks really is wrong.
- **Cut off** means exactly that a tent has no way back. If any are, one of them really has a wrong arrow or cross, so right arrows and crosses cut nobody off.
- **Trace back** finds exactly the other tents whose every way back goes through the picked one, and which of those are neighbors that aren't crossed off. It answers unless someone is cut off. While the arrows and crosses are right, it never offers to cross off the true arrow. If it says that trees alone are the reason, its offer is right whatever the notes are.
- **Solved** means exactly that every arrow, mischief maker and blink is right, whatever is crossed off.
- **A hint** never calls something wrong that's right. It points out a wrong arrow or mark, then a wrong cross, then a wrong blink, before it suggests a move. It calls a mark missing only on a tent that has an arrow.
- **A hint's move is right,** whether it's an arrow with its mark, or a cross. A cross is new, and its beats do rule that view out. For an arrow, each other neighbor is ruled out by beats on the chart, or has no way back except through the watcher, which is checked on every call. That a beat on the chart shows the mark is only tested.

**Where the proofs stop:**

- They're about the rules' functions, on calls that return. None covers the page that calls them, saves the notes, or puts their answers into words.
- They don't say that deduction ever succeeds. One that fixed nothing would pass, and no camp would open.

**Only tested:**

- That a link or saved notes go on naming the same camp. The tests have fingerprints of 200 camps of each level, and the page opens a fixed link and fixed saved notes. A change that touched only other camps would get through, and the owner accepts that limit.
- That every seed gives a puzzle. The tests sample seeds. All 299,997 camps were once generated by hand, checked by the separate solver, and solved by following the hints.
- That there's always a hint until the camp is solved, so that hints lead to the answer from any mess, and that their explanations are true. That includes there being a cross to offer whenever one is needed, which is checked on every call. All 299,997 camps were solved again by hand with these hints, from no notes.
- That crosses don't change which tent a hint goes on to, and that a cross that it offers is on a way back that the explanation will deny.
- That crosses make no difference to which arrows are rejected or red.
- That Trace back speaks of the player's notes only when trees alone don't show it. It's compared with a slow search of every path.
- That one Undo takes back a press of Draw last arrows, that the picked tent stays picked, and that the counselor lists what it drew and explains each rejection.
- That a refusal to carry takes a pair with the fewest arrows, and lists just the arrows between them. It's compared with a slow search of every path.
- That a heading says "can't be watching" just when the puzzle itself rules the arrow out, and otherwise names the notes that it rests on.
- That a saved entry that can't be read costs no other camp its notes. That's whether it was written before the page opened or after, and even if an open tab missed the write.
- That no press moves the map, the chart or the lookout, however far the page is scrolled. The tests make random presses at random depths on six screens, and play whole camps at four widths.
- That a second press on the spot that solved the camp does nothing, if the page has moved.
- That a click or a tap on any part of a tent only picks it.
- That every = and ≠ in a lookout is true of the two squares that it lines up. The test plays at random at each level.
- That the lookout's beat numbers are large and clear of the squares, at four widths.
- That on a phone Watch, the crosses, Trace back and Draw last arrows are each at least 44 pixels square, and a refusal to carry or a count of rejected last arrows can be read beside its button.
- That a rejected Watch's notice is in the window, wherever the button is, and neither moves nor covers a button or a square.
- All that the page draws and says, including the beats that a rejection names and marks, and dragging, undo, saving and the address. The tests turn the sound on, but nobody has listened to it.

## The code

| In site/src | What it has |
|-|-|
| rules/night.stet | The rules of the game. Start here |
| rules/geometry, camp, chart, arrows | Lines of sight, rows of blinks and chains |
| rules/deduction, hints | What can be worked out without guessing |
| rules/level, pitching, planting, puzzle | From a seed to a puzzle. A change here, or to what deduction can find, changes the camps that links and saved notes refer to, and fails puzzle.tests |
| rules/board | The player's moves |
| rules/last_arrows | Draw last arrows |
| rules/trails | Finding two squares that disagree |
| rules/ways | Ways back to Ada, who's cut off, and Trace back |
| rules/*_proofs | The lemmas behind the claims |
| game, playback, travel, progress, presses | The page's state |
| remarks, advice, code_book | What the page says |
| views/ | The map, the chart and the panels |

The page uses Stet's look, icons, dialog, toasts, tooltips, shortcuts and undo. A rejected Watch's notice isn't a toast, which would cover the squares in its corner. The page leaves out extra/data_table and its grid, which sort, filter and edit records as text. The chart is a game board, whose rows never move and whose squares each have three states.
