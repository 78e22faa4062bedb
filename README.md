# Both Sides of the Stitching

This page is for planning hand embroidery. You sketch on a hoop of linen, and a needle fills the sketch with thread. Flip the hoop, and you see where the thread went on the back and how much of each color it took. Then you can follow the steps on real cloth, or print them.

## Try it

The page is written in Stet, whose pages are experimental. It needs Node 22.15, and has only been tried in Chromium.

    stet run --watch

Open http://127.0.0.1:8080. On a first visit, the hoop has a sprig of flowers.

1. Press **Flip to the back**. The table lists each color, and its total is **1,575.1 cm in all**.
2. Turn on **Tidy the back**. The total falls to **1,505.5 cm**, and the page says "That saves 69.6 cm. The front is just the same."
3. Press **Sew it step by step**. You're at **Step 1 of 66**, which is "Pine, 41 stitches". It tells you to start a new thread of 27.5 cm, and to fasten off at the end. A ring on the hoop shows where the needle first comes up.
4. Press **Next** for the second step, or **Done** to go back.

To make your own piece, flip to the front, press **Bare linen**, pick a thread and draw with a mouse, a pen or a finger. The button at the top right saves a picture of both sides. F flips the hoop, and Ctrl+Z and Ctrl+Shift+Z undo and redo.

## Words used here

- A **piece** is all that you've drawn on one hoop.
- A **run** is a group of stitches that are sewn one after another, such as a leaf, a stem or a knot.
- A **carry** is thread that crosses the back from one stitch to the next.
- A **tail** is the end that's left on the back where a thread starts or is cut.
- The **route** is the path of every color across both sides, with its cuts and its order of sewing.
- A color is **dark** if it's less than half as bright as white.
- Cloth is **bare** if no stitch of any color is in front of it in the finished piece.
- The **allowance** is the most bare cloth that a dark thread may cross in one carry.
- The **spare** is the extra thread that you hold the needle by.
- A **step** is as many stitches in a row as one thread makes.

## The rules

### Drawing

The cloth that can be sewn is 13.6 cm across, which leaves out the 4 mm next to the wood.

- A *line* becomes stem stitch, which is 1 mm wide. A tap makes a French knot, which is 2.4 mm wide.
- A *leaf*, a *petal* or a *band* becomes satin stitch, whose threads are 0.8 mm wide and all parallel. One that would be over 19 mm long is split into long and short stitches.
- A satin shape with at most one stitch in each row is one run, tips and all. Any other, such as a ring or a wide fill, has a run for each patch of threads that lie side by side.
- All that's drawn between a press and its lift is one change to undo. Undo goes back 200 changes, and forgets them at a reload.
- Escape, a flip, a lost focus or a canceled touch drops the whole stroke, and leaves the piece, Undo and Redo as they were.
- The first touch draws, even if it's a palm or half of a pinch. A pen or a finger that lands later is ignored.
- *Unpick* takes out the stroke that you press, or a part of 1,000 points from a longer scribble. It acts at once, so a canceled touch still unpicks, and Undo brings the stroke back.

### The back

The back has four choices, which are kept in your browser. If the saved ones can't be read or are out of range, all four start afresh.

| Choice | Range | Starts at |
|-|-|-|
| The allowance | 0 to 100 mm | 10 mm |
| Longest thread | 20 to 100 cm | 50 cm |
| Spare for the needle | 0 to 10 cm | 0 cm |
| Tidy the back | on or off | off |

Every thread alternates between front and back at each needle hole. Each color has its own needle, which waits on the back while another is in use.

A thread's length is its stitches and carries, 12 mm for each knot's coils, two tails of 15 mm, and one spare, however often it's left waiting. The spare is snipped off, so it's never painted.

A thread is carried to its next stitch, unless there's one of four reasons to cut it.

1. **It's dark, and the carry would cross more bare cloth than the allowance.** The bare stretches along the carry's middle are added up, and its edges don't count. The measure errs toward cutting, by up to 0.05 mm at each edge that's crossed, and is then rounded up to 0.1 mm.
2. **The needle would come up through the hole that it just went down.**
3. **The thread would be longer than your longest.** It may be exactly that long, spare included. A run that won't fit on what's left, but would fit a new thread, gets a new one. A run that's too long even for that begins on what's left, and is cut before each stitch that wouldn't fit. Where a run is cut for another reason, each part counts as a run.
4. **The back is tidied, and the carry is longer than two tails and the spare together.** A cut then saves thread.

An untidied piece is sewn in the order that it was drawn. Its tails lie loose, and since a tail isn't a carry, a dark one may lie over bare cloth even at an allowance of 0.

*Watch it sewn* replays the route, and you can flip the hoop while it plays.

### Tidying

Tidying tucks in the tails, and goes on from each run to the nearest, unless the drawn order takes no more thread. It never changes the front, and nor does any other choice. So satin is never sewn from its other end, though that could save more.

Tidying may take more of one color, but never more in all, with the spares counted. Where it would take more, either exactly or as it's shown, the route stays as it was untidied, and only the tails are tucked in. It doesn't look for the shortest route, so when it says that it found no thread to save, there may still be some.

### The table

Each color that's used has a row, with the longest first. *Needed* is the length of all its threads, and *Front* is that of its stitches and coils. Both are rounded up to a millimeter, and *Back* is the rest: its carries, tails and spares. Nothing is added for waste, so buy a little more. Pick a color to follow it by itself.

### Following the steps

Each step starts a new thread or picks up the one left waiting, and then fastens off or leaves the needle waiting. A step rounds up its thread by itself, so the steps can add up to more than Needed, by under a millimeter for each thread.

- Move by Next and Previous, or in the list, where the arrow keys work too. Either side shows the piece as it stands after that step, with the earlier steps faded. The hoop takes no strokes or unpicking meanwhile, though Undo and Redo still work.
- Opening the steps ends a replay, or the following of a color. Done, Escape, a replay or an emptied hoop closes them.
- Your step outlasts a reload, and is the same in every tab. A choice that changes no stitch, cut or order keeps it, even if the lengths change.
- If the route changes, you're at step 1, and the page says why, even in a tab that was frozen. Changing the route back returns you to the old step, until you pick a step in the new route or close the steps on it.
- Only one step is kept, so even opening and closing another piece's steps loses your place in the first.

**Print the pattern** prints on A4 or Letter, and so does the browser's own Print while the steps are open. The first sheet has only the front, in black and at true size, with the cloth's circle and a dot where each knot's needle comes up. Its 50 mm bar shows whether the printer has scaled it. Then come the table, your four choices, and every step with a small map.

### Keeping your work

The piece is kept in your browser, even through a crash, and is the same in every tab. So are the *earlier pieces*, which are pictured under Start over, newest first.

- **Starting over sets the old piece aside** with no question, unless it's empty, is an unchanged pattern, or has just the same strokes as an earlier piece. If the browser can't store it, the page says so and asks before replacing it. Your answer doesn't cover what another tab changes meanwhile, so the page then tries again.
- **Picking an earlier piece is starting over too,** and is one change to undo. The piece comes back with exactly its strokes, in their order, and keeps its place in the list.
- **A piece leaves the list only when you remove it** and confirm that. Drawing, unpicking, Undo and Redo never change the list.
- **If the saved piece can't be read,** the hoop has the sprig, though a tab that's already open keeps what it had. The unread text stays in the browser's storage. A notice says so until it's dismissed, and comes back at each visit or change until a piece has been saved. An earlier piece that can't be read is kept too, with words in place of its picture, and the others can still be picked.
- **After a crash,** the latest strokes come back a moment after the page opens. So on every visit, a stroke, an unpicking or a change of step is ignored until storage has answered, and starting over waits. That usually takes a tenth of a second, and has no time limit. A browser that allows no storage answers at once, and can still be drawn in.
- **A crash can take back a choice** from the last minute or so.
- **If storage is full,** the page says so, and the unsaved strokes are only in that tab. Starting over there sets them aside or asks, but they're lost at a reload, or when another tab changes the piece or starts over.
- **If two tabs save within a few milliseconds,** one's change may be lost with no notice. Otherwise, no change loses what another tab has saved.

### Size and access

There's no limit on a piece's size, and only the browser's room limits the earlier pieces. Without a GPU, a change to the sprig's back takes about a tenth of a second. With 700 strokes it takes one or two seconds, and an earlier piece's picture takes a third of one as it comes into view. Such a piece has about 2,500 steps at 20 cm. They open in a second, Next takes a quarter of one, and Previous takes one or two.

At 1300 by 850, the four choices and the sprig's 15 rows fit without scrolling. The panel scrolls in a lower window, with more colors, or where the main pointer is a finger, which gets taller rows.

Drawing and unpicking need a pointer, and everything else works by keyboard too. In high contrast, every bobbin keeps its color, and whatever is picked has the theme's highlight.

## What's proved, and what's only tested

    stet prove          # proves the claims
    stet test           # runs the tests, which need Chromium
    stet test --scripts # also runs the scripts in test/

### Thread

These proofs hold for any piece and any choices, and none of these rules is checked at run time. They don't show that working out a route never panics. Only tests show that the route is given your four choices and the right lengths for tails and coils, and that the screen, the printout and the saved picture show that route and its figures.

| About | What's proved | What's only tested |
|-|-|-|
| Alternating | Every thread alternates at each hole, and has both tails on the back. The list of what to paint there has every carry and tail, and following a color leaves out only the other colors. | The back is mirrored, and each thing on that list is painted in its place. |
| Cutting | No dark carry is over the allowance, tidied or not. No bare cloth along its middle is missed, and cloth counts as hidden only within some stitch's width. A thread is cut only for the four reasons, where the third means that the threads on both sides of the cut would be too long as one. | The right colors are dark. Each kind of stitch has its width, and is painted over the cloth that it hides, to within a pixel. |
| The front | Whatever the choices, the threads make exactly the stitches that were drawn. Stitches that lie within 0.5 mm of the same point are sewn in their drawn order, and so is all of an untidied piece. A run is sewn from first to last with no other in between. | A stitch's paint and shadow stay within that 0.5 mm, and a replay of a tidy route makes the finished front's pixels. |
| The longest thread | No thread is over it, and no step asks for a longer one. Every stitch takes at most 7 cm, so it fits the shortest thread with the most spare, and none is dropped or panics for its length. | No stitch takes over 2 cm. A thread that runs out is cut at the right place, so a run stays whole where it can. |
| Tidying | The total is never more than the untidied one, and the saving is the difference. That holds because the two are compared every time. The fourth reason for a cut applies just when two threads take less than one. | Tidying saves anything at all, and the untidied route is kept only when it takes less. |
| The table | Each color that's used has one row, and the longest comes first. Needed is the rounded sum of its threads, with one spare each. It's split between Front and Back as described, so no spare counts under Front. The rows add up to the total. | Colors that tie are in the same order as the bobbins. The spare isn't painted. |
| The steps | They sew every stitch once, in the route's order. A step picks up a thread just when the last step of its color left one waiting. The lengths to cut are those of the color's threads, in order, each with one spare. | A step's stitches are all of the color that it names. It starts and fastens off just where the back's threads do, and is as long as it can be. |

site/src/sketch/proofs/bounds.stet tells how the proof gets to 7 cm. For its sake, sines and cosines are held between -1 and 1, where they are already, and two places under 10⁻³⁰ mm apart have no direction between them.

site/src/promises.tests also tries alternating, cutting and the front against plain geometry of its own, and compares threads and steps with a slow model in embroiderer.tests. It uses both patterns and generated sketches.

### Your work

These proofs rest on Stet's experimental model of a page.

| About | What's proved | What's only tested |
|-|-|-|
| Starting over | It replaces a piece only if setting it aside worked or you said yes to a question. For your own work, it has worked only once a file is written or a search has found a copy. Nothing else writes to the earlier pieces except Remove, which waits for a yes. | The right pieces count as your own work, the search is right, and the file holds the piece and overwrites no other. Remove takes only the one that you chose, and your yes was to the right question. The piece that's replaced is the one that was set aside, even in a frozen tab. |
| Dropping a stroke | A stroke is added only when you lift the pointer. Moving the pointer or dropping a stroke never adds, unpicks, undoes, redoes or starts over. | Each kind of interruption drops the stroke and leaves Undo and Redo alone, and a lift sews all of it as one change. |
| A crash | Neither the piece nor the step is saved until the page has asked whether the crash's losses are back, and been told yes. | The yes doesn't come too soon. Stet has no signal for it, so the page waits for a file to be read. Stet was seen to do that only afterward, but doesn't promise to. |

### Everything else

Every other rule is only tested, such as which stitches a stroke becomes, how an earlier piece comes back, and how your step is kept. A saved piece and saved choices are checked against their limits as they're read.

- Page tests read back the words and the canvases' pixels. One uses two tabs at random, and compares their earlier pieces with a plain model.
- Tests pin the stitches of both patterns and 600 other strokes, and check that a stroke well inside the rim always gets some.
- Tests measure the printout, but can't split it into sheets or see the print dialog. Those were checked by hand on A4 and Letter.
- Tests decode the saved picture, but can't read its captions. They check the words before they're painted, and that the painted ones follow the length needed.
- The scripts in test/ are JavaScript that drives Chromium. They kill it and use the page while its storage is held up, and read the screen in emulated high contrast. They also restart a software GPU, after which every picture has to come back by itself.

## The code

`stet release` writes the site to site/dist.

| In site/src | What it has |
|-|-|
| rules/ | Stitches, threads, the choices, routing, tidying, the table and the steps, in whole numbers, with their claims. The longer proofs are in proofs/ |
| sketch/ | Strokes, the stitches that they become, the two patterns, and which pieces are set aside. The proof that a stitch fits is in proofs/ |
| paint/ | Pictures as lists of marks, how each is painted, and the paths that are printed. reverse.stet has the claims about painting the back |
| state/ | The page's vars, such as the piece, where it's stored, Undo, the earlier pieces, the pointer and the current step |
| views/ | The markup and its styles |
| app.stet | The page, and the claims about your work, which go on in state/ |
| wording.stet | The words that the screen, the printout and the saved picture share |
| \*.tests | The page's tests, by subject. They share helpers.tests and samples.tests |
| decoding/ | A PNG reader for the tests, since this copy of Stet has none |

The page uses Stet's look, icons, data table, dialog, undo, shortcuts, list keys, toasts and tooltips. It leaves out these parts:

- extra/zoomable pans on a drag, where this page draws.
- The steps are buttons and not a data table, since they have one order and are only picked from.
- There's no menu, since every choice fits in view.
- The notices of an unread piece and a changed route are alerts, since a toast that stayed would cover the controls.
- The earlier pieces are files and not `storage.records`, which a frozen tab can't ask to read again.
