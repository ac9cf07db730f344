# Reviews

## 2027-01-09, second review, at ccd4ed3
This looks where the review below didn't. The code hasn't changed since, so that one's bugs still stand. Cases begin as they do there.

### Bugs, worst first
1. **A double click on a question's answer also uses the tool on the map behind it, and a clearing is then past undoing.**
   - Input: take Hedge, and plant one from (10, 90) to (50, 90). Press "Clear the land", and double-click "Clear it". Press Ctrl+Z twice.
   - Right: the land is bare, and Undo then brings back every hedge and the road. The viewer never meant to touch the map, and the ticket says that Undo takes back a clearing.
   - Seen: the second click plants a piece of hedge where the button was. Undo takes back only that, and is then disabled, so the hedges and the road stay gone. It's the same with 50, 150 or 300 ms between the clicks, and with a test's `double_click`.
   - Cancel does it too, though README.md says that Cancel changes nothing. Press "New flock", and double-click Cancel. With Teach in hand, that teaches Thistle, ring 4711. With Gap, it cuts a gap.
2. **The singer's own bubble hides where a phrase began, and sometimes its whole path.**
   - Input: touch Moss, ring 4329, at (71.2, 28.9), and then its ending, "wa-soo", on its card.
   - Right: a red thread that leads from two badges to Moss. SPEC.md says that touching any phrase reveals the path by which it arrived.
   - Seen: no badge, and a stub of red a few pixels long. The rest is under Moss's bubble, which stays for as long as the trace does. By the drawing code's own places, the bubble covers a badge in 37 of the opening day's 672 traces, and every badge in 7. In year 5, it's 88 and 76.
3. **Zooming by a key in the middle of a mouse's drag draws where the mouse never went.**
   - Input: take Road, press at (30, 110), and drag 20 pixels to the right. With the button still down, press + twice. Move one more pixel, and let go.
   - Right: a road about 5 units long. README.md says that a drag draws only where it goes.
   - Seen: the road runs on for 50 units, to about (76, 79), and breaks the hedge there.
   - The pointer's guide is also left behind. Take Teach, focus the map, rest the mouse at (135, 40), and press +. The line still leads to Holly, but a click teaches Bramble, ring 4678. README.md says that a lesson goes to the bird that the line leads to.
4. **Enter works on a place that a message hides.**
   - Input: press T, and focus the map. Press Left 13 times, Up 34 times and Enter, which is refused. Within 5 seconds, press G, Down 5 times and Enter.
   - Right: the marker can be seen, or Enter only brings it back, as it does under the zoom buttons. The owner's rule, from an earlier ticket, is that Enter never touches a place that's out of view.
   - Seen: the message covers the marker, its ring and the hedge at (64, 11), and Enter cuts that hedge.
5. **On an upright tablet, the notebook cuts off the Teach button.**
   - Input: open the page on a touch screen of 768 by 1024.
   - Right: all five tools are whole.
   - Seen: the button reads "Teac", with 22 of its 90 pixels under the notebook. It's cut at widths of 761 and 780 too, and fits at 800.

### For the owner to decide
- **A drag works where you can't see.** At 390 by 800, slide Gap down the southern hedge and on over the timeline. It cuts the hedge below the map's edge, and nothing shows that until you zoom out. Shift with an arrow also cuts at once where the wheel has left the marker out of view. Should the rule for Enter hold for these too?
- **A lesson's badges hide its pupil.** Teach Holly, and a badge covers the bird that you're meant to watch. That's so for 26 of the opening day's 70 possible pupils.
- **A taught middle or ending looks like an opening on the card.** Teach Holly an ending. Under "What it has heard", it stands in the openings' column, labeled only "from you".
- **On a phone, a trace from the notebook can be off the screen.** At 390 by 800, touch the opening "cha-se" in the commonest songs. The map fades but doesn't move, and the singer and most of its path are out of view. The hint says to touch the sea or press Escape, and no sea is in view.

### Tried, and found nothing
- About 21,000 random steps by mouse, two fingers, keys and buttons, with lessons, new flocks and looks back among them. Nothing panicked.
- The sound, measured in the browser but not heard. Two phrases had their right pitches, and the chorus was silent when paused, in the past and with Sound off.
- P, H and Escape behind a question. In ten sizes of touch screen, no question's yes lies over the button that asks it.
- The slider by click, drag, keys and finger, and then playing on. Its thumb kept to the year shown.
- Every owner's three red threads, on the opening day and on a more hedged island. None crosses a hedge.
- Forty roads across the island, after which a move of a drag took 26 ms, up from 19.
- Dark mode, forced colors, turning a phone, Ctrl+Z on a Russian layout, capital letters as keys, a right click during a press, and the names that a screen reader is given.

I didn't try a real GPU, a real screen reader or any browser but Chromium.

## 2027-01-09, at 48db4c1
Unless it says otherwise, each case begins paused on the opening day, in Chromium with a software GPU, in a window of 1200 by 720. Places are in map units.

### Bugs, worst first
1. **Undo takes back only part of a drag by keys, and the rest is then there for good.**
   - Input: press H, and focus the map. Hold Shift, press the left arrow 8 times, press + to zoom in, and press the left arrow 8 more times. Let go of Shift, and press Ctrl+Z.
   - Right: all of that hedge goes, and the diary is empty. The ticket says that Undo takes back the whole of one piece of work, and README.md that a drag by keys lasts while Shift is held.
   - Seen: part of the hedge stays, the diary says "You planted hedges.", and Undo is disabled. The same happens if, in place of the +, you press P, or nudge the mouse by a pixel or so over the map. With nothing in between, all of it goes.
2. **Messages still pile up over the map.**
   - Input: choose year 1, and go on from there. Play for 7.75 seconds, and pause. In the notebook's commonest songs, touch each of the third row's three phrases. Then take Teach, and touch the sea at (178, 2).
   - Right: one message, the newest, as the ticket and README.md both say.
   - Seen: four at once, which are three of "Its last singer has just flown." and the refusal. They cover the map's top left, and take the touches that land there. I also met this in year 2 of a new flock.
3. **A touch on one young bird teaches another, with no message.**
   - Input: play for 0.42 seconds, which is five days, and pause. Take Teach, and touch (114.45, 117.4). That's the middle of Larch, ring 4654, a yellow bird that has just given up. Listen there opens its card.
   - Right: a refusal that says why. README.md says that a touch on a young bird teaches that bird or nobody.
   - Seen: Fern, ring 4687, which is 5 units away, gets the lesson. Birds seldom give up: I saw this with three in two years.
   - It also happens where two young birds stand close. On the opening day, a touch at (150.1, 23.05) is on the tail of Tansy, ring 4709, and on no other young bird. It teaches Sorrel, ring 4749. Over 40 days, the code that picks a pupil gave 88 of 5,435 touches on a head or a tail to another bird.
4. **Undo's tip goes on offering a lesson that it can't take back.**
   - Input: teach Larch, ring 4695, at (109.4, 48.4). Press Play, and rest the mouse on Undo until Larch settles, a little over 2 seconds later.
   - Right: the tip goes, or says that there's nothing to take back. The ticket says that it tells what Undo would take back.
   - Seen: half a second after Undo is disabled, the open tip still says "Take back the opening “tro-wa” that you taught Larch".

### For the owner to decide
The first two are in README.md, and look deliberate.
- **A slipped lesson can be past undoing almost at once.** Undo stops when the pupil settles. For Larch above, that's a little over 2 seconds at Play, which is the pace that the page opens at. Should teaching pause the world?
- **"Go on from here" brings back work that you've undone, and it can't be undone again.** Teach a bird late in year 61, undo that early in year 62, and go on from year 62. The lesson and its line are back, and Undo is disabled. The diary didn't list the lesson beforehand, and the question doesn't mention it.
- **On the smallest phones, the map is a strip.** At 320 by 568, it's 83 pixels high with Listen and 69 with Teach, while the tool's hint runs down a column a word or two wide. At 360 by 640, it's at least 227.

### Tried, and found nothing
- Undoing a lesson after looking back, a gap along the road, a road over the whole island, a clearing, and the same lesson twice, all on one day. Year 71 was then as if untouched.
- Undo of a drag through three years at Faster, of one that ends off the map, and of a finger's drag that a pinch followed.
- Ctrl+Z just after a clearing, on the slider, in the past and behind a question, and a double click on Undo.
- Undo's place in six window sizes, with phones both upright and on their sides.
- Running to year 12,061, with a trace and the diary read every 2,000 years, and then a new flock. Nothing failed, and the heap ended at 68 MB.

I didn't try a real GPU, the sound or a screen reader.
