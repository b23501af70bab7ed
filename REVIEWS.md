# Reviews

## 2027-01-08, at 78546bf

I worked the built page in Chromium, and found three bugs. None is in the geometry. The first and
the last need the browser's storage to be full.

### What I tried

- 297 random balls of one to four strokes, drawn with the mouse on every solid, with and without
  mirrors and Fill. I compared the screen and every printed strip, flap and cap with a model of my
  own, at random sizes, counts, overlaps and necks. No pixel that I sampled differed, leaving out
  those within 0.22 mm of an edge on paper, or 3 pixels on the screen.
- Ends at 12.9 and 13.1 pixels from a mirror, rings at 84.9 and 85.1 degrees, each solid's count of
  belts, keys during a stroke, and a hand beside a stylus.
- Both ends of each field's range, and odd numbers. Printing twice, from a phone's screen, and with
  Help, a tooltip or a toast showing.
- Files that were cut short, empty, doubled, nested or opened twice, and damaged storage. Two tabs,
  with one frozen or brought back by the Back button. Full storage, and crowded balls.

### Bugs, worst first

**1. A tab that once failed to save destroys a ball that's drawn later in another tab.**

1. Have a ball of one dot, and five earlier balls large enough to fill the browser's storage.
2. In tab A, click two more dots. It says "Your changes couldn't be saved on this device."
3. Open tab B, and press Clear. That pushes out a large earlier ball, so there's room again. Choose
   the cube, and click five dots. They're saved.
4. Go back to A, which still shows its three dots, and press Starlight.

B's ball should be in Earlier balls, or there should be a question first, since README.md says "A
drawn ball is replaced only if it's in Earlier balls, or its maker was asked".

Both tabs showed Starlight, with no question or notice. Earlier balls gained A's three dots, but not
B's five. Undo was disabled in B, and gave the three dots in A, so nothing on the page brings B's
ball back. Clicking a fourth dot in step 4, in place of Starlight, loses it too.

**2. A refused neck takes back a size that was right, and a refused size takes back a neck.**

In Unwrap & print, at 80 mm with no neck, type 60 over the diameter. The sheet is now for 60 mm. A
second later, click after the neck's 0, press Backspace, and type 16, which is too wide.

The sheet should stay at 60 mm. README.md says that a refused value "leaves the sheets as they
were", and takes back only the digits that it began with.

At the Backspace, the sheet and the kept size went back to 80 mm, while the field still read 60.
After going to Draw and back, the field read 80 too, and Print was enabled for the wrong ball. With
a pause of 2.5 seconds between the fields, the sheet stays at 60. In the same way, a neck of 12 is
dropped by a Backspace in the diameter a second later. Finishing with a value that's right puts
both back.

**3. Blank pages are printed while "Your changes couldn't be saved on this device" shows.**

Fill the browser's storage, click a dot on Starlight, and leave the notice up. Print on A4, from
Unwrap & print or from the drawing.

There should be one page, as the button's "Print 1 sheet" says, and as there is after Dismiss.

The PDF had three: a blank page, the strips, and another blank page. At 150 mm it had four, for
three sheets.

### For the owner to decide

- **It's hard to begin a belt at the top.** In the first view, the brass cap hides the pole, and a
  press has to be within about 3 pixels above or below it in a window of 1280 by 800. On the
  tetrahedron, a press on the cap 11 pixels higher gave 12 belts, with a center 9 degrees off, in
  place of 4. Help says only "Begin at the top". Should it say to tilt the ball first?
- **Trying out patterns can push a drawing out of Earlier balls.** A pattern counts as drawn once
  its solid is changed. I drew a ball, tried five patterns, each on another solid, and pressed a
  sixth. The row then held only those five, so the drawing had just Undo left, until a reload.
- **Undo goes back 200 steps,** which README.md doesn't say.
- **A hand that touches the ball while the stylus is up draws.** One that landed and lifted between
  strokes left a dot. README.md's rule allows that, but it also says "Rest your hand anywhere".
- **The browser's own Print ignores a refusal.** With a neck of 20, a diameter of 60 waits for the
  neck and disables Print. The browser's Print then gives strips for 80 mm, as their caption says.
- **The waits under Limits are real.** At 120 copies, 40 scribbles took 45 seconds to print straight
  from the drawing, and 7 by way of Unwrap & print. At 150 mm in 24 strips with an overlap and caps,
  five filled belts took 25 seconds to unwrap, though they leave the ball one color.

## 2027-01-08, second review, at bc40a42

I worked the built page in Chromium, where the review above hadn't, and found four more bugs. None
is in the geometry, and only the first comes up in ordinary drawing. I didn't try its three again.

### What I tried

- Drawing at a hand's speed, without waiting for the page, on empty and crowded balls.
- 437 balls with points on poles, seams and opposite sides, and rings from nothing up to a belt.
  The strips matched the screen at 12 million sampled points, away from edges.
- 140 tight curls with the widest Pen, at three zooms. The ink had no holes, and Erase found each.
- Over 10,000 random drags, pinches, keys, clicks and resizes, with the animations on. None raised
  an error. Nor did settings that were changed and changed back within a frame.
- Printing at five screen densities, and with a dark theme, backgrounds, landscape or a large
  minimum font. Windows from 320 pixels wide, and high contrast.
- Blocked storage, six unreadable balls at once, large unreadable balls, the first form of the kept
  settings, Open from Unwrap & print, and a restart of the browser's graphics process.

### Bugs, worst first

**1. On a crowded ball, a stroke that's begun soon after another is kept in the wrong shape.**

Open the ball of test/crowded.py, which is 40 scribbles at 120 copies. With the Pen, draw three
circles 70 pixels across, taking 0.6 seconds over each and 0.3 between them. A script has to send
the moves by the clock, without waiting for the page's replies.

There should be three circles, as there are on an empty ball, or with 3 seconds between them.
README.md says that the ink follows the stroke, and of drawing on a crowded ball only that it
"turns jerkily".

The first was a circle, and the other two were kept as dots, with a mouse and with a stylus. At 1.5
seconds a circle, those two each lost over a fifth of their length. With 20 scribbles, the second
lost between 5 and 17%. The page stops for about a second after each stroke on the ball of 40, but
the browser had all 60 positions of each circle for it, in `getCoalescedEvents`. There's no notice.

**2. With little room in storage, an unreadable earlier ball is lost before its notice is dismissed.**

1. Have a current ball and five earlier ones, all different and of 750,000 characters each, which
   leaves room for about 740,000 more. Cut the last five characters off one earlier ball.
2. Open the page. It says "One of your earlier balls couldn't be read", and offers its text.
3. Leave the notice up, press Clear, and reload.

The notice should still offer the text. README.md says "It stays until it's dismissed, even after a
reload".

The notice was gone, and the text was nowhere in storage. Nothing had said that a save had failed.

**3. After the browser's graphics process restarts, the page stays blank and prints a blank sheet.**

Go to Unwrap & print, and send `Browser.crashGpuProcess` by the DevTools protocol. That stands in
for a graphics driver's reset. Wait six seconds, by when each canvas has had `contextrestored`, and
press "Print 1 sheet".

The strips should be back, on the screen and on paper.

The unwrapping and the sheet stayed empty, Print was enabled, and the PDF was one blank page. Going
to Draw and back mends it. If the restart comes in Draw, a ball that isn't spinning has no color or
ink until it's turned, and the patterns' pictures stay blank even then.

**4. In a high contrast theme, all 24 color swatches are blank.**

Open the page with `forced-colors: active`, which Windows' contrast themes set. I emulated it.

Each swatch should show its color, and the chosen ones should be marked, since a swatch has no
visible name.

All 24 were the same empty outline, with none marked. The ball kept its colors, but a color can be
found only by trying each swatch and reading the name above.

### For the owner to decide

- **A large unreadable ball can stop all saving.** With the storage of bug 2, and the current ball
  cut short in place of an earlier one, even an empty ball "couldn't be saved on this device". That
  went on after the notice was dismissed and after a reload.
- **The warning that changes couldn't be saved comes only once.** After Dismiss, later strokes
  failed to save with nothing on the page to show it.
- **The up arrow in the empty size field jumps to the smallest ball.** At 80 mm, Way round shows a
  gray 251, and one press of Up makes it 95, not 252.
