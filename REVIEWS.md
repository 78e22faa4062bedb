# Reviews

## 2027-01-09, of 59242f9

One small bug, and six things for the owner to decide. Places are in millimeters from the hoop's middle, as (right, down). Choices are as they start, unless they're given.

### What was tried

The built site was driven in Chromium by mouse, keys and touch.

- 60 random sketches, tidied and not, with both ends of every slider. Their printed steps and tables were checked by separate geometry: 2,114 threads and 12,277 dark carries. None crossed too much bare cloth, was too long or had the wrong length, and tidying changed no stitch and never took more.
- Rings, hairpins, tiny strokes and strokes over the rim, with every nib. A canceled touch, a second finger, and a tap while the hoop turns.
- Two tabs, a frozen tab, the Back button, starting over in both at once, a killed browser, full storage, and a saved piece that was cut short.
- Eleven sizes of window from 320 pixels wide, an A4 PDF made in dark mode, and the saved picture.
- 700 strokes, 2,000 knots and hoop-filling scribbles. No change took over 2 seconds, and no PDF over 6.

### Bugs

1. **A crash takes back a recent choice, and the step with it.**
   - *Input:* On the sprig, make ten Fern knots at (0, 60), (3, 60) and so on, one every 7 seconds. Set the spare to 8 cm, open the steps and go to step 20 of 56. Wait 30 seconds, kill the browser with SIGKILL, and open the page again.
   - *Right:* A spare of 8 cm, at step 20 of 56. The choices are said to be kept, and without this one the table tells you to buy too little. README.md promises only the piece and the earlier ones through a crash, which is why this is small.
   - *Seen:* All ten knots are there, but the spare is 0 and the table has 1,593.4 cm, with no notice. The steps open at 1 of 50 and say that the route has changed, but not why. The longest thread was lost in the same way. With no drawing beforehand, the spare was lost 3 seconds after it was set, and kept after 20.

### For the owner to decide

README.md allows each of these, or is silent on it.

1. **With a spare, "There's no thread to save here" can be untrue.** Make Butter knots at (-60, 0), (60, 0), (-20, 0) and (20, 0), with a spare of 8 cm, and tidy. It says that, and keeps 39.8 cm and the zigzag. One thread from left to right would take about 28 cm. The sprig at 8 cm gets the same words, and keeps all its long carries. Should tidying cut only where that saves thread once the spare is counted?
2. **A look at another piece's steps loses your place.** Go to the sprig's step 20, and press Done. Start over with the wreath, open its steps, press Done, and undo. The sprig is at step 1. Should each piece keep its own step?
3. **The steps tell you to cut more than the table tells you to buy,** since each thread is rounded up by itself. The sprig's steps add up to 1,576.5 cm, and its table has 1,575.1. For the wreath at 20 cm with 10 cm of spare, Pine's add up to 2,405.9 cm, and its row has 2,400.6. Should Needed be the sum of the steps?
4. **A cut can leave more dark thread behind bare cloth than the carry would.** Make Ink knots at (-6, 0) and (6, 0), with an allowance of 0. The cut avoids about 10 mm, and leaves four loose 15 mm tails over bare cloth. Should a dark tail be tucked in even when the back isn't tidied?
5. **Undo goes back only 200 steps,** which neither the page nor README.md says. After 205 knots, undoing all the way leaves 5. Is that enough, and should it be said?
6. **Strokes are lost in both ways that README.md names.** With storage full, two new knots got the notice and were gone after a reload. When a script made two tabs tap at the same instant 20 times, 23 of the 40 knots were left, though one person could hardly do that. Are both acceptable?

## 2027-01-09, of 1724dea

Three bugs, and three more things for the owner to decide. This review looked where the one above didn't, so it didn't measure the rules about thread again. Places and choices are as they are there.

### What was tried

The released site was driven in Chromium. The pen, the fingers, the slow processor and high contrast were Chromium's emulations, and its GPU was a software one.

- 1,675 random actions in two tabs, with the needle moving: strokes, keys, sliders, steps, replays, starting over and resizing. Nothing panicked. At all 67 checks, the pictures, the total and the step matched those of a tab that was freshly loaded.
- Work saved by three older builds (c1aac49, 4ad4356 and ec340b4). The strokes, the choices and, from the last, the step all came through. An old tab that was left open didn't erase the spare.
- A tap just after a crash, a restart of the GPU process, blocked storage, storage that fills and is then freed, and a piece that's unreadable twice over.
- Shortcuts from the sliders, from a dialog, after a button is disabled, and with capitals or a Russian layout. Double clicks on an earlier piece, Remove and Done. All 18 colors in the table and on paper.
- A palm, a pinch, a lift outside the hoop, and high contrast.
- 49 m of dark line in a 2 cm square, and ten band scribbles on top of one another. No change took over 1.5 seconds.

### Bugs

1. **After a crash, a tap as the page opens loses the latest strokes for good.** The time for it is short, so this will be rare.
   - *Input:* Start over with the wreath, and close the browser normally. Open it again and make ten knots, with 3 seconds after each of the first two and 0.2 after the rest. Wait 1.5 seconds, and kill the browser with SIGKILL. Open the page, and tap the hoop as soon as it's there.
   - *Right:* All ten knots, with or without the new one. README.md says that the piece is kept "even through a crash".
   - *Seen:* The first two knots and the new one, with no notice. Neither Undo nor a reload brings back the other eight. That happened for all 4 taps that were made at once, while a tap 0.1 seconds later lost nothing. With the processor slowed six times, a tap 0.3 seconds after the hoop was there still lost them, and one after 0.6 didn't.
2. **When the browser's graphics restart, the hoop vanishes, and thread is then painted in the wrong place.** Nothing that's saved is harmed.
   - *Input:* Open the sprig at 1300 by 850, in a Chromium whose canvases are on the GPU. Without one, use `--use-gl=angle --use-angle=swiftshader --enable-unsafe-swiftshader --ignore-gpu-blocklist --enable-gpu-rasterization`. Send `Browser.crashGpuProcess` through DevTools, to stand in for a reset of the graphics driver. Wait 8 seconds, draw a leaf from (0, 40) to (30, 50), flip twice, and undo.
   - *Right:* The hoop and the sprig come back, and the leaf lies where it was drawn. The browser had given all three canvases back, with `contextrestored`.
   - *Seen:* The wood, the linen and the sprig are gone, with no notice. The leaf is painted too large, on the table at the upper left. After Undo, only the sprig's lower right quarter shows, in the top left corner. With the steps open at step 20, Next and Previous give the same wrong corner, with neither the step nor its ring in view. Resizing the window put it right.
3. **In high contrast, the threads to pick from have no color.** This one is small.
   - *Input:* Open the page with `forced-colors: active` and a dark theme, as in Windows's high contrast.
   - *Right:* Each bobbin shows its thread, as the hoop still does. The color is all that's on those buttons.
   - *Seen:* 17 of the 18 are the same empty black box, and only the one that's already picked has its color. The others have to be found by hovering for their names, or by trying each.

### For the owner to decide

1. **A hand that lands before the pen takes the pen's stroke.** On bare linen, rest a palm at (40, 40), draw a line with a pen from (-20, 0) to (20, 0), and lift both. There's no line, and there's a knot where the palm was. Some tablets keep a palm from the page, but should a pen win on those that don't?
2. **A pinch on the hoop sews a stroke, and doesn't zoom.** At 390 by 800, spread two fingers from (-5, 0) and (5, 0). The first finger's path is sewn and saved. Should a second finger drop the stroke?
3. **Unpick acts on the press, so a canceled touch still unpicks.** On the sprig, pick Unpick, touch (0, -42), and have the browser cancel the touch. A stroke is gone, though Undo is there for it. A canceled touch with any other tool changes nothing. Should Unpick wait for the lift?
