# Both Sides of the Stitching

Sketch on a hoop of linen, and watch a needle fill the sketch with glossy thread. Then flip the hoop, to see where the thread really went and how much of each color it took.

It's a web page written in Stet, whose pages are experimental. It has only been tried in Chromium.

    stet run --watch    # serves it at http://127.0.0.1:8080
    stet test           # runs the tests, which need Node 22.15 and Chromium
    stet test --scripts # also runs test/, which crashes a real Chromium and turns on high contrast
    stet prove          # proves the claims
    stet release        # writes the site to site/dist

## Using it

**On the front,** pick a thread and draw with a mouse, a pen or a finger. A *line* becomes stem stitch. A *leaf*, a *petal* or a *band* becomes satin stitch, and a tap makes a French knot. *Unpick* takes out the stroke that you tap.

**On the back,** set how much bare cloth a dark thread may cross, and see it carried or cut. Set the *longest thread* that your needle takes, and some *spare for the needle*. *Tidy the back* sews neighbors together, cuts long carries and tucks in the tails. The table has the length of each color. Pick a color there to follow it by itself.

*Watch it sewn* replays the piece in the order of its route, and you can flip the hoop while it plays. The button at the top right saves a picture of both sides. F flips, Ctrl+Z and Ctrl+Shift+Z undo and redo, and Escape drops a stroke. All that's drawn between a press and its lift is one step, however long it is, though Unpick takes out a scribble in parts of 1,000 points. The piece is kept in your browser, even through a crash, and is the same in every tab, but the steps to undo last only until you reload.

## Sewing it on real cloth

**Threads run out.** The longest thread is from 20 to 100 cm, starts at 50, and is kept as the allowance is.

- A thread's length is its stitches, coils, carries, both tails and its spare, and may be exactly the longest.
- A run, such as a leaf, a stem or a knot, is kept whole. If the next won't fit on what's left of the thread, but would on a new one, the thread is cut before it. One that's too long even for that begins on what's left, and is cut before each stitch that wouldn't fit. Where a run is cut for another reason, each part counts as a run.
- A leaf, petal or band that has at most one stitch in each row is one run, tips and all. One that has more, such as a ring or a wide fill, is a run for each patch of threads that lie side by side.
- Where tidying would take more thread in all, either exactly or as it's shown, the route stays as it was untidied, with its tails tucked in.

**Spare for the needle** is from 0 to 10 cm, starts at 0, and is kept as the other choices are.

- Each thread has it once, however often it's left waiting. It's in the length that a step tells you to cut, and counts under Back in the table. It's snipped off, so it's never painted.
- It's part of the longest thread, so more spare can make a thread run out sooner. A spare that changes the route puts you at step 1, but one that changes only the lengths keeps your step.
- Tidying counts it in what it saves, and in whether it would take more. It cuts a carry for its length only when that's longer than two tails and the spare together, so one of exactly that length is carried.

**Sew it step by step** lists the route in its order of sewing. A step is as many stitches in a row as one thread makes. It starts a new thread or picks up the one left waiting, and it fastens off or leaves the needle waiting.

- Pick a step from the list, where the arrow keys work too, or by Next and Previous. The hoop shows the piece as it stands after that step, on either side, with the earlier steps faded and a ring round the step's first hole. It takes no strokes or unpicking meanwhile, though Undo and Redo still work.
- Opening the steps ends a replay, or the following of a color. Done, Escape or a replay closes them, and so does emptying the hoop.
- Your step outlasts a reload, and is the same in every tab. If the route is no longer the one that you were following, you're at step 1, and the page says why. A choice that changes no stitch, cut or order keeps your step.
- The old step is remembered until you pick a step in the new route, or close the steps on it. Until then, changing the route back returns you to that step.

**Print the pattern,** which is with the steps, prints on A4 or Letter. The first sheet has only the front at true size, with the cloth's 136 mm circle and a 50 mm bar. Every color is black there, and a knot's dot is where its needle comes up. Then come the table of lengths, your four choices, and every step with a small map. While the steps are open, the browser's own Print gives the same.

## Keeping your work

- **Starting over sets the old piece aside,** with no question, unless it's empty, is an unchanged pattern, or has just the same strokes as one that's already there. If the browser can't store it, the page says so, and asks before replacing it. If another tab changes the piece meanwhile, your answer doesn't cover that, and the page tries again to set it aside.
- **Earlier pieces,** under Start over, shows each one's front, newest first. Picking one is starting over too: it's one step to undo, and sets aside what was in the hoop. The picked piece stays in the list, in its place.
- **A piece leaves the list only when you remove it,** and confirm that. Drawing, unpicking, Undo and Redo never change the list. It outlasts a reload and a crash, and is the same in every tab.
- **If the saved piece can't be read,** the hoop has the sprig, and a notice says so until it's dismissed. A tab that's already open keeps the piece that it had, in place of the sprig. The unread text is kept in the browser's storage, and each visit has the notice until a piece is saved. An earlier piece that can't be read is kept too, with words in place of its picture, and the others can still be picked.
- **After a crash,** the latest strokes come back a moment after the page opens. So on every visit, a stroke, an unpicking or a change of step is ignored until the browser's storage has answered, and starting over waits for that. That usually takes a tenth of a second or so, and has no time limit. A browser that allows no storage answers at once, and can still be drawn in.
- **An interrupted stroke is dropped,** all of it, and leaves the piece, Undo and Redo as they were. Escape, a flip, a lost focus and a canceled touch all do that.

## The rules, and what's proved

The *route* is the path that every color takes across both sides of the cloth. A *carry* is thread that crosses the back from one stitch to the next.

The proofs about thread hold for any piece and any choices. They're about the route that's worked out, and they don't show that working it out never panics. They all leave two things to tests:

- That the page, the printout and the saved picture show that route and its figures.
- That the route is worked out from the right numbers: your four choices as you set them, 15 mm for a tail, and 12 mm for a knot's coils. Where a proof below says "longest" or "spare", it means the number that the route was given.

### The back

These claims are in site/src/rules, apart from those in paint/reverse.stet.

1. **Every thread alternates between front and back at each needle hole.**
   - *Proved:* At each hole, the thread goes on from that hole on the other side. It begins and ends with a stitch, so both tails hang on the back. The list of what to paint on the back has every carry, however short, and both tails of every thread. Following a color leaves out only the other colors. (thread.stet, paint/reverse.stet)
   - *Only tested:* That the back is mirrored, and that each thing on that list is painted in its place.
2. **A dark thread is cut whenever carrying it would cross more bare cloth than you allow.**
   - *Proved:* That holds whether or not the back is tidied. No bare cloth along the middle of a carry is missed, and cloth counts as hidden only within some stitch's width. (route.stet, cover.stet, stitch.stet, plan.stet)
   - *Also proved:* A thread is cut for only three other reasons. The needle would come up through the hole that it just went down. Or the back is being tidied, and the carry is longer than two new tails and a spare, which is just when two threads take less than one. Or joining the two threads would make one that's over your longest, with its spare.
   - *Not covered:* A loose tail isn't a carry, so a dark one may lie over bare cloth even at an allowance of 0. A carry's edges don't count either. The measure errs toward cutting, by up to 0.05 mm at each edge that's crossed, and is then rounded up to 0.1 mm.
   - *Only tested:* Which colors are dark. That each kind of stitch has the width given below, and is painted over all the cloth that it counts as hiding, to within a pixel.
3. **Tidying the back never changes the front.**
   - *Proved:* Tidy or not, the threads make exactly the stitches that were drawn, through the same holes and in the same colors. Stitches that lie over the same point, or within 0.5 mm of it, are sewn in the order that they were drawn. A run, such as a leaf or a stem, is sewn from its first stitch to its last with no other in between. An untidied piece is sewn just as it was drawn. (order.stet, tidy.stet, plan.stet)
   - *Only tested:* That a stitch's paint and shadow stay within that 0.5 mm, and that a replay of a tidy route makes the finished front's pixels.

**The table has the length of each color.**

- *Proved:* Each color that's used has one row. Needed is the sum of its stitches, carries, tails and spares, rounded up to a millimeter. Front and Back add up to that, and the rows add up to the total. (usage.stet)
- *Only tested:* How Needed is divided between Front and Back.
- *Not covered:* The steps round up each thread by itself, so they can add up to more than Needed, by under a millimeter for each thread.

**Tidying never takes more thread in all,** though a single color may take more.

- *Proved:* The total, with its spares, is never more than the untidied one, and the saving is the difference. That holds because the two are compared every time, and the untidied route is kept if it takes less. (plan.stet)
- *Only tested:* That tidying saves anything, and that the untidied route is kept only when it takes less. Tidying doesn't look for the shortest route, so it may find no saving where there is one.

### Your work

These claims are in site/src/app.stet and site/src/state, and rest on Stet's experimental model of a page.

4. **Starting over never loses a piece that you made, unless you've agreed to lose it.**
   - *Proved:* Starting over tries to set the piece aside before replacing it, and goes on only if that worked or you said yes to a question. For your own work, it has worked only once the browser has written a file, or a search has found a copy. Nothing else writes to the earlier pieces except Remove, which waits for a yes.
   - *Only tested:* Which pieces are your own work, the search for a copy, and what the file holds. That setting a piece aside never overwrites an earlier one, and that Remove takes only the one that you chose. That your yes was to the right question. That the piece is still the one in the hoop when it's replaced, even in a tab that was frozen. Two tabs are also used at random, and their lists compared with a plain model.
5. **An earlier piece comes back with exactly the strokes that it had, in their order.** This is only tested.
6. **A stroke that's dropped leaves the piece exactly as it was.**
   - *Proved:* What you draw is added to the piece only when you lift the pointer. Moving the pointer or dropping a stroke never adds, unpicks, undoes, redoes or starts over.
   - *Only tested:* That each kind of interruption drops the stroke, and leaves Undo and Redo as they were. That a lift sews all of it as one step.
7. **Nothing that you do just after a crash loses a stroke that the browser had kept.**
   - *Proved:* Neither the piece nor the step is saved until the page has asked whether the crash's losses are back, and been told yes.
   - *Only tested:* That the yes doesn't come too soon. Stet has no signal for it, so the page waits for a file to be read, which Stet was seen to do only afterward, though its guides don't promise that. test/crash.mjs kills a real Chromium, and then taps, starts over and opens the steps while its storage is held up.

### Sewing it

These claims are in site/src/rules, apart from those in sketch/.

8. **No thread is longer than your longest, and that choice never changes the front.**
   - *Proved:* No thread's stitches, coils, carries, two tails and spare add up to more, and no step asks for a longer one. What's proved in rule 3 holds for every longest thread. (thread.stet, route.stet, plan.stet, step.stet)
   - *Also proved:* Every stitch that any stroke makes takes at most 7 cm, and so fits a 20 cm thread with the most spare. No stitch's length is checked as you draw, so none is dropped for it, and it can't make the page panic. (sketch/needle.stet, curve.stet, stem.stet, rows.stet, satin.stet)
   - *Two things are done for that proof's sake:* Sines and cosines are held between -1 and 1, where they are already, since the prover doesn't know that. And two places that are under 10⁻³⁰ mm apart have no direction between them, like two that are the same. A test has the stitches from before, for both patterns and 600 other strokes.
   - *Only tested:* That no stitch takes over 2 cm. Just where a thread that runs out is cut, and so that a run is kept on one thread where it can be.
9. **Following the steps sews every stitch once, in the route's order, and never picks up a thread that isn't waiting.**
   - *Proved:* The steps' stitches, one step after another, are exactly the route's. A step picks up a thread just when the last step of its color left one waiting. (step.stet)
   - *Only tested:* That a step's stitches are all of the color that it names. That it starts and fastens off just where the back's threads do, and is as long as it can be.
10. **Every length that you're told to cut or to buy has the spare exactly once for each thread, and the spare never changes the front.**
    - *Proved:* For each color, the steps tell you to cut the lengths of its threads, in order, each with one spare and rounded up to a millimeter. Needed has one spare for each thread. What's proved in rule 3 holds for every spare. (step.stet, usage.stet, plan.stet)
    - *Only tested:* That the spare counts under Back and not Front, and that it isn't painted.

### The rest

These are **only tested** too:

- Which stitches and runs a stroke becomes, and that one that's well inside the rim always gets some.
- That your step is kept, and that a change of route is noticed, even by a tab that was frozen.
- The printout. Tests measure it and read it back with the print styles on. They can't split it into sheets or see the print dialog open, so those were checked by hand, with PDFs on A4 and Letter.
- That no change loses another tab's strokes, unless both tabs save within a few milliseconds. That the earlier pieces are in storage that outlasts a crash.
- All else that the page shows and does. Page tests read back the table's figures and the canvases' pixels.
- That every picture comes back by itself when the browser's graphics restart. test/graphics.mjs crashes the process of a GPU that's drawn in software, and compares each canvas before and after.
- High contrast. test/contrast.mjs reads the screen with Chromium's dark and light themes.
- The saved picture. Tests decode it, and look at both sides. They can't read its captions, so they check the words before they're painted, and that the painted ones follow the length needed.

site/src/promises.tests also tries the first three rules against plain geometry of its own, tidy or not. It uses both patterns, and generated sketches of lines, curves, rings, scribbles and knots of every width. It works out exactly where a carry crosses each edge, and allows no bare cloth over the allowance. It compares their threads and steps with those of a slow model, which is in embroiderer.tests.

None of the first three rules is checked at run time. A saved piece and saved choices are checked against their limits as they're read.

## Where the brief was silent

- The cloth that can be sewn is 13.6 cm across, which leaves out the 4 mm of linen that's next to the wood. A tail takes 15 mm, and a knot's coils take 12 mm. Nothing is added for waste, so buy a little more.
- A stem stitch is 1 mm wide, a satin thread is 0.8 mm, and a knot is 2.4 mm.
- A color is dark if it's less than half as bright as white. Cloth is bare if no stitch of any color is in front of it in the finished piece.
- The allowance is for each carry, and its bare stretches are added together. Only the middle of a carry counts, and not its edges. A tail isn't a carry, so a loose one may lie over bare cloth. Loose tails belong on a messy back, and tidying tucks them in.
- Tidying may take more of one color, but never more in all. Where it saves nothing, it says that it found no thread to save, since there may be a shorter route that it didn't try.
- Satin is never sewn from its other end. Tidying saves less for that, which is the price of the same front.
- Each color has its own needle, which waits on the back while another is in use. An untidied piece is sewn in the order that it was drawn, and so is a tidied one where going to the nearest run would take more thread.
- A broad stroke's threads are all parallel. Where one would be longer than 19 mm, it's split into long and short stitches.

## Limits

A printer that's told to scale the page will scale the pattern too, which the 50 mm bar shows.

At 1300 by 850, the back shows its four choices and the sprig's 15 rows without scrolling. Its panel scrolls in a lower window, with more colors, or where the main pointer is a finger, which gets taller rows.

Drawing, placing a knot and unpicking need a pointer. Everything else works by keyboard too. In high contrast, every bobbin keeps its color, and whatever is picked has the theme's highlight.

There's no limit on a piece's size. Without a GPU, a change to the sprig's back takes about a tenth of a second, and one to a hoop that's crammed with 700 strokes takes one or two seconds. That one has about 2,500 steps at 20 cm. They open in a second, Next takes a quarter of one, and Previous takes one or two.

There's no limit on the number of earlier pieces, other than the room that the browser gives. Each picture is painted as it comes into view, which takes about a third of a second for 700 strokes.

The reviews found these, which stay as they are:

- **A crash can take back a recent choice,** from the last minute or so. If that changes the route, you're at step 1.
- **One step is kept, and not one for each piece.** Following another piece's steps, or just opening and closing them, loses your place in the first.
- **The steps can add up to slightly more than Needed,** since each thread is rounded up by itself. It's under a millimeter for each thread.
- **Dark tails lie loose until the back is tidied,** even over bare cloth and at an allowance of 0.
- **Undo goes back 200 steps.**
- **Full storage, or two tabs saving at once, can lose strokes.** If the browser can't save the hoop's piece, the page says so, and the unsaved strokes are only in that tab. Starting over there sets them aside or asks, but they're lost at a reload, or when another tab changes the piece or starts over. If two tabs save within a few milliseconds, one's change may be lost with no notice.
- **The first touch draws, even if it's a palm or half of a pinch.** A pen or a finger that lands later is ignored.
- **Unpick acts on the press,** so a canceled touch still unpicks. Undo brings the stroke back.

## The code

| In site/src | What it has |
|-|-|
| rules/ | Stitches, threads, routing, tidying and steps, in whole numbers, with their claims. The longer proofs are in proofs/ |
| sketch/ | Strokes, the stitches that they become, the two patterns, and which pieces are set aside. The proofs about a stitch's length are in proofs/ |
| paint/ | Pictures as lists of marks, how each mark is painted on a canvas, and the paths that are printed |
| state/ | The page's vars: the piece, the earlier pieces, the tools, the pointer, the needle, the current step, and the wait after a crash |
| views/ | The markup and its styles |
| decoding/ | A PNG reader for the tests, since this copy of Stet has none |

The scripts in test/ are JavaScript, and drive Chromium through its DevTools pipe.

The page uses Stet's look, icons, data table, dialog, undo, shortcuts, list keys, toasts and tooltips. It leaves out extra/zoomable, which pans on a drag where this page draws. The steps are a list of buttons and not a data table, since they have one order and are only picked from. It has no menu, since every choice fits in view. The notices of an unreadable piece and of a changed route are the look's alerts, since a toast that stayed would cover the controls. The earlier pieces are stored as files and not with `storage.records`, which a tab that was frozen can't ask to read again.
