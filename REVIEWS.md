# Reviews

## 2027-01-08, at 78546bf

I worked the built page in Chromium, and found three bugs. None is in the geometry. The first and
the last need the browser's storage to be full.

### What I tried

- 297 random balls of one to four strokes, drawn with the mouse on every solid, with and without
  mirrors and Fill. I compared the screen and every printed strip, flap and cap with a model of my
  own, at random sizes, counts, overlaps and necks. No pixel that I sampled differed, leaving out
  those within 0.22 mm of an edge on paper, or 3 pixels on the screen.
- Ends at 12.9 and 13.1 pixels from a mirror, rings at 84.9 and 85.1 degrees, each solid's count of
  belts, keys during a stroke, and a hand beside a stylus.
- Both ends of each field's range, and odd numbers. Printing twice, from a phone's screen, and with
  Help, a tooltip or a toast showing.
- Files that were cut short, empty, doubled, nested or opened twice, and damaged storage. Two tabs,
  with one frozen or brought back by the Back button. Full storage, and crowded balls.

### Bugs, worst first

**1. A tab that once failed to save destroys a ball that's drawn later in another tab.**

1. Have a ball of one dot, and five earlier balls large enough to fill the browser's storage.
2. In tab A, click two more dots. It says "Your changes couldn't be saved on this device."
3. Open tab B, and press Clear. That pushes out a large earlier ball, so there's room again. Choose
   the cube, and click five dots. They're saved.
4. Go back to A, which still shows its three dots, and press Starlight.

B's ball should be in Earlier balls, or there should be a question first, since README.md says "A
drawn ball is replaced only if it's in Earlier balls, or its maker was asked".

Both tabs showed Starlight, with no question or notice. Earlier balls gained A's three dots, but not
B's five. Undo was disabled in B, and gave the three dots in A, so nothing on the page brings B's
ball back. Clicking a fourth dot in step 4, in place of Starlight, loses it too.

**2. A refused neck takes back a size that was right, and a refused size takes back a neck.**

In Unwrap & print, at 80 mm with no neck, type 60 over the diameter. The sheet is now for 60 mm. A
second later, click after the neck's 0, press Backspace, and type 16, which is too wide.

The sheet should stay at 60 mm. README.md says that a refused value "leaves the sheets as they
were", and takes back only the digits that it began with.

At the Backspace, the sheet and the kept size went back to 80 mm, while the field still read 60.
After going to Draw and back, the field read 80 too, and Print was enabled for the wrong ball. With
a pause of 2.5 seconds between the fields, the sheet stays at 60. In the same way, a neck of 12 is
dropped by a Backspace in the diameter a second later. Finishing with a value that's right puts
both back.

**3. Blank pages are printed while "Your changes couldn't be saved on this device" shows.**

Fill the browser's storage, click a dot on Starlight, and leave the notice up. Print on A4, from
Unwrap & print or from the drawing.

There should be one page, as the button's "Print 1 sheet" says, and as there is after Dismiss.

The PDF had three: a blank page, the strips, and another blank page. At 150 mm it had four, for
three sheets.

### For the owner to decide

- **It's hard to begin a belt at the top.** In the first view, the brass cap hides the pole, and a
  press has to be within about 3 pixels above or below it in a window of 1280 by 800. On the
  tetrahedron, a press on the cap 11 pixels higher gave 12 belts, with a center 9 degrees off, in
  place of 4. Help says only "Begin at the top". Should it say to tilt the ball first?
- **Trying out patterns can push a drawing out of Earlier balls.** A pattern counts as drawn once
  its solid is changed. I drew a ball, tried five patterns, each on another solid, and pressed a
  sixth. The row then held only those five, so the drawing had just Undo left, until a reload.
- **Undo goes back 200 steps,** which README.md doesn't say.
- **A hand that touches the ball while the stylus is up draws.** One that landed and lifted between
  strokes left a dot. README.md's rule allows that, but it also says "Rest your hand anywhere".
- **The browser's own Print ignores a refusal.** With a neck of 20, a diameter of 60 waits for the
  neck and disables Print. The browser's Print then gives strips for 80 mm, as their caption says.
- **The waits under Limits are real.** At 120 copies, 40 scribbles took 45 seconds to print straight
  from the drawing, and 7 by way of Unwrap & print. At 150 mm in 24 strips with an overlap and caps,
  five filled belts took 25 seconds to unwrap, though they leave the ball one color.
