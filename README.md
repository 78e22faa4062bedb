# Both Sides of the Stitching

Sketch on a hoop of linen, and watch a needle fill the sketch with glossy thread. Then flip the hoop, to see where the thread really went and how much of each color it took.

It's a web page written in Stet, whose pages are experimental. It has only been tried in Chromium.

    stet run --watch    # serves it at http://127.0.0.1:8080
    stet test           # runs the tests, which need Node 22.15 and Chromium
    stet prove          # proves the claims
    stet release        # writes the site to site/dist

## Using it

**On the front,** pick a thread and draw with a mouse, a pen or a finger. A *line* becomes stem stitch. A *leaf*, a *petal* or a *band* becomes satin stitch, and a tap makes a French knot. *Unpick* takes out the stroke that you tap.

**On the back,** set how much bare cloth a dark thread may cross, and see it carried or cut. *Tidy the back* sews neighbors together, cuts long carries and tucks in the tails. The table has the length of each color. Pick a color there to follow it by itself.

*Watch it sewn* replays the piece in the order of its route, and you can flip the hoop while it plays. The button at the top right saves a picture of both sides. F flips, Ctrl+Z and Ctrl+Shift+Z undo and redo, and Escape drops a stroke. The piece is kept in your browser, but the steps to undo last only until you reload.

## The rules, and what's proved

These are proved for any stitches and any settings. The claims are in site/src/rules.

1. **Every thread alternates between front and back at each needle hole.** Each leg starts at the hole where the last one ended, and is on the other side. A thread begins and ends with a stitch, so both tails hang on the back. (thread.stet)
2. **A dark thread is cut whenever carrying it would cross more bare cloth than you allow.** A thread is cut between stitches for only two other reasons: the needle would come up through the hole that it just went down, or the back is being tidied and the carry is longer than two new tails. Bare cloth is measured by probing every 0.2 mm. That the probes lie along the carry, and that a stitch hides the cloth within its width, is only tested. (route.stet, cover.stet, plan.stet)
3. **Tidying the back never changes the front.** Tidy or not, the threads make exactly the stitches that were drawn, through the same holes and in the same colors. Where two runs of stitches overlap, such as a leaf and a stem, the one that was drawn later is sewn later. Only satin may be sewn from its other end. That a run's own stitches then come in the right order is only tested. (order.stet, tidy.stet, plan.stet)

It's also proved that the length given for a color is its threads' length, rounded up to a millimeter, and that its front and back add up to that. Adding up those threads is only tested.

These are **only tested:**

- Which stitches a stroke becomes, and which colors count as dark.
- That tidying never takes more thread in all. A single color may take more.
- All that the page shows and does. Page tests read back the table's figures and the canvases' pixels. The front is painted from the strokes and not from the route, except in a replay. Only the format and size of a saved picture are tested.

site/src/promises.tests also tries the rules on generated sketches, against plain geometry of its own.

## Where the brief was silent

- The cloth that can be sewn is 13.6 cm across. A tail takes 15 mm, and a knot's coils take 12 mm. A thread never runs out, and nothing is added for waste, so buy a little more.
- A color is dark if it's less than half as bright as white. Cloth is bare if no stitch of any color is in front of it in the finished piece.
- The allowance is for each carry, and its bare stretches are added together. A tail isn't a carry, so a loose one may lie over bare cloth.
- Each color has its own needle, which waits on the back while another is in use. An untidied piece is sewn in the order that it was drawn.
- A broad stroke's threads are all parallel. Where one would be longer than 19 mm, it's split into long and short stitches.

## Limits

Drawing and unpicking need a pointer, though every other control works by keyboard. There's no limit on a piece's size. Without a GPU, a change to the sprig's back takes about a tenth of a second, and one to a hoop that's crammed with 700 strokes takes about a second.

## The code

| In site/src | What it has |
|-|-|
| rules/ | Stitches, threads, routing and tidying, in whole numbers, with their claims |
| sketch/ | Strokes, the stitches that they become, and the two patterns |
| paint/ | Pictures as lists of marks, and how each mark is painted on a canvas |
| state/ | The page's vars: the piece, the tools, the pointer and the needle |
| views/ | The markup and its styles |

The page uses Stet's look, icons, data table, undo, shortcuts, toasts and tooltips. It leaves out extra/zoomable, which pans on a drag where this page draws. It has no dialog, since starting over can be undone, and no menu, since every choice fits in view.
