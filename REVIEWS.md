# Reviews

## 2027-01-09, of 59242f9

One small bug, and six things for the owner to decide. Places are in millimeters from the hoop's middle, as (right, down). Choices are as they start, unless they're given.

### What was tried

The built site was driven in Chromium by mouse, keys and touch.

- 60 random sketches, tidied and not, with both ends of every slider. Their printed steps and tables were checked by separate geometry: 2,114 threads and 12,277 dark carries. None crossed too much bare cloth, was too long or had the wrong length, and tidying changed no stitch and never took more.
- Rings, hairpins, tiny strokes and strokes over the rim, with every nib. A canceled touch, a second finger, and a tap while the hoop turns.
- Two tabs, a frozen tab, the Back button, starting over in both at once, a killed browser, full storage, and a saved piece that was cut short.
- Eleven sizes of window from 320 pixels wide, an A4 PDF made in dark mode, and the saved picture.
- 700 strokes, 2,000 knots and hoop-filling scribbles. No change took over 2 seconds, and no PDF over 6.

### Bugs

1. **A crash takes back a recent choice, and the step with it.**
   - *Input:* On the sprig, make ten Fern knots at (0, 60), (3, 60) and so on, one every 7 seconds. Set the spare to 8 cm, open the steps and go to step 20 of 56. Wait 30 seconds, kill the browser with SIGKILL, and open the page again.
   - *Right:* A spare of 8 cm, at step 20 of 56. The choices are said to be kept, and without this one the table tells you to buy too little. README.md promises only the piece and the earlier ones through a crash, which is why this is small.
   - *Seen:* All ten knots are there, but the spare is 0 and the table has 1,593.4 cm, with no notice. The steps open at 1 of 50 and say that the route has changed, but not why. The longest thread was lost in the same way. With no drawing beforehand, the spare was lost 3 seconds after it was set, and kept after 20.

### For the owner to decide

README.md allows each of these, or is silent on it.

1. **With a spare, "There's no thread to save here" can be untrue.** Make Butter knots at (-60, 0), (60, 0), (-20, 0) and (20, 0), with a spare of 8 cm, and tidy. It says that, and keeps 39.8 cm and the zigzag. One thread from left to right would take about 28 cm. The sprig at 8 cm gets the same words, and keeps all its long carries. Should tidying cut only where that saves thread once the spare is counted?
2. **A look at another piece's steps loses your place.** Go to the sprig's step 20, and press Done. Start over with the wreath, open its steps, press Done, and undo. The sprig is at step 1. Should each piece keep its own step?
3. **The steps tell you to cut more than the table tells you to buy,** since each thread is rounded up by itself. The sprig's steps add up to 1,576.5 cm, and its table has 1,575.1. For the wreath at 20 cm with 10 cm of spare, Pine's add up to 2,405.9 cm, and its row has 2,400.6. Should Needed be the sum of the steps?
4. **A cut can leave more dark thread behind bare cloth than the carry would.** Make Ink knots at (-6, 0) and (6, 0), with an allowance of 0. The cut avoids about 10 mm, and leaves four loose 15 mm tails over bare cloth. Should a dark tail be tucked in even when the back isn't tidied?
5. **Undo goes back only 200 steps,** which neither the page nor README.md says. After 205 knots, undoing all the way leaves 5. Is that enough, and should it be said?
6. **Strokes are lost in both ways that README.md names.** With storage full, two new knots got the notice and were gone after a reload. When a script made two tabs tap at the same instant 20 times, 23 of the 40 knots were left, though one person could hardly do that. Are both acceptable?
