# Reviews

## 2027-01-09, at 48db4c1
Unless it says otherwise, each case begins paused on the opening day, in Chromium with a software GPU, in a window of 1200 by 720. Places are in map units.

### Bugs, worst first
1. **Undo takes back only part of a drag by keys, and the rest is then there for good.**
   - Input: press H, and focus the map. Hold Shift, press the left arrow 8 times, press + to zoom in, and press the left arrow 8 more times. Let go of Shift, and press Ctrl+Z.
   - Right: all of that hedge goes, and the diary is empty. The ticket says that Undo takes back the whole of one piece of work, and README.md that a drag by keys lasts while Shift is held.
   - Seen: part of the hedge stays, the diary says "You planted hedges.", and Undo is disabled. The same happens if, in place of the +, you press P, or nudge the mouse by a pixel or so over the map. With nothing in between, all of it goes.
2. **Messages still pile up over the map.**
   - Input: choose year 1, and go on from there. Play for 7.75 seconds, and pause. In the notebook's commonest songs, touch each of the third row's three phrases. Then take Teach, and touch the sea at (178, 2).
   - Right: one message, the newest, as the ticket and README.md both say.
   - Seen: four at once, which are three of "Its last singer has just flown." and the refusal. They cover the map's top left, and take the touches that land there. I also met this in year 2 of a new flock.
3. **A touch on one young bird teaches another, with no message.**
   - Input: play for 0.42 seconds, which is five days, and pause. Take Teach, and touch (114.45, 117.4). That's the middle of Larch, ring 4654, a yellow bird that has just given up. Listen there opens its card.
   - Right: a refusal that says why. README.md says that a touch on a young bird teaches that bird or nobody.
   - Seen: Fern, ring 4687, which is 5 units away, gets the lesson. Birds seldom give up: I saw this with three in two years.
   - It also happens where two young birds stand close. On the opening day, a touch at (150.1, 23.05) is on the tail of Tansy, ring 4709, and on no other young bird. It teaches Sorrel, ring 4749. Over 40 days, the code that picks a pupil gave 88 of 5,435 touches on a head or a tail to another bird.
4. **Undo's tip goes on offering a lesson that it can't take back.**
   - Input: teach Larch, ring 4695, at (109.4, 48.4). Press Play, and rest the mouse on Undo until Larch settles, a little over 2 seconds later.
   - Right: the tip goes, or says that there's nothing to take back. The ticket says that it tells what Undo would take back.
   - Seen: half a second after Undo is disabled, the open tip still says "Take back the opening “tro-wa” that you taught Larch".

### For the owner to decide
The first two are in README.md, and look deliberate.
- **A slipped lesson can be past undoing almost at once.** Undo stops when the pupil settles. For Larch above, that's a little over 2 seconds at Play, which is the pace that the page opens at. Should teaching pause the world?
- **"Go on from here" brings back work that you've undone, and it can't be undone again.** Teach a bird late in year 61, undo that early in year 62, and go on from year 62. The lesson and its line are back, and Undo is disabled. The diary didn't list the lesson beforehand, and the question doesn't mention it.
- **On the smallest phones, the map is a strip.** At 320 by 568, it's 83 pixels high with Listen and 69 with Teach, while the tool's hint runs down a column a word or two wide. At 360 by 640, it's at least 227.

### Tried, and found nothing
- Undoing a lesson after looking back, a gap along the road, a road over the whole island, a clearing, and the same lesson twice, all on one day. Year 71 was then as if untouched.
- Undo of a drag through three years at Faster, of one that ends off the map, and of a finger's drag that a pinch followed.
- Ctrl+Z just after a clearing, on the slider, in the past and behind a question, and a double click on Undo.
- Undo's place in six window sizes, with phones both upright and on their sides.
- Running to year 12,061, with a trace and the diary read every 2,000 years, and then a new flock. Nothing failed, and the heap ended at 68 MB.

I didn't try a real GPU, the sound or a screen reader.
