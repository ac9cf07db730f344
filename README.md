# A Map of Sparrow Songs

This is a small world in the browser, for watching dialects form and for meddling with them. It's an island of 224 territories, each painted in the color of its owner's song. A song is three phrases, and a phrase is two syllables, which are drawn as colored shapes. Young birds piece their songs together from their neighbors'. You plant hedges, lay noisy roads and teach new phrases, and then see what the generations make of that.

## Running it
    stet run     # serves it at http://127.0.0.1:8080, for a browser that has WebGPU
    stet test    # runs the tests, some of which need Chromium, in about 20 minutes
    stet prove   # proves the claims

The page opens in year 61, and is already playing. Nothing is saved, so a reload starts afresh. Places below are in map units, of which the map is 180 across and 138 down.

To see a phrase of yours spread, try this:
1. Let it play into year 62. Choose year 61 on the timeline under the map, press "Go on from here", and answer "Go on". The island is now paused on its opening day.
2. Take Teach, and leave the phrase as the opening "tro-wa".
3. Touch (135, 40), in the violet northeast, three quarters of the way across and just under a third of the way down. The notebook shows that Holly, ring 4733, got the lesson. If another bird did, press Undo and try again.
4. Press Faster, and pause in year 73.
5. Choose year 69 on the timeline. The lesson's line in your diary says "32 whole, 0 in part". In year 72, it says "40 whole, 3 in part".

## What you can do
- **Listen** (L) traces any phrase that you touch, on the map or in the notebook. Touch a young, yellow bird to watch it learn.
- **Hedge** (H) plants a hedge along the borders as you drag. It stops both songs and young birds.
- **Road** (R) lays a road as you drag. It breaks through hedges, and masks the low notes in the hatched territories beside it.
- **Gap** (G) cuts through a hedge or digs up a road.
- **Teach** (T) lets you compose a phrase and give it to one young bird. That's a *lesson*, and the bird is your *pupil*.
- **Undo** (Ctrl+Z or Cmd+Z) takes back your latest piece of work.
- **The timeline** lets you look back at an earlier year, or go on from there, and **the diary** lists your work.

You can also zoom, pause (P), hurry the years along, turn on the sound, clear the land, or start a new flock and watch dialects form out of babble. With a keyboard, Tab to the map. The arrows move a marker, Enter or Space touches the map there, and Shift with an arrow drags.

## What's proved, and what's only tested
The rules below that `stet prove` proves are marked **Proved**. In short, the proofs cover how the birds learn, move and settle, who is credited with a lesson, and what the timeline, the diary and Undo do to the island. The other rules are at most tested.

- **What your touch means is only tested.** That includes which bird it teaches, which hedges and noise it makes, whether it changed anything, whether the marker is in view, where one drag ends and the next begins, and whether a press is the rest of a double click.
- **What you see is only tested,** by running the shaders on the CPU, and by reading the notebook and a software GPU's pixels.
- **That the birds do anything is only tested.** The proofs would hold if none ever moved or settled, or if each heard one adult and practiced one song. Tests show that dialects part along hedges, that low notes die out in traffic, and that a taught phrase spreads and only passes a hedge by a gap.
- Tests compare the birds' searching and settling with a plain model. They also compare runs of work, undoing and going on with a model that lives each day again from year 1.
- The birds' rules are proved a day at a time. That the sixty years before the opening are made of such days is only tested, and no rule reaches across "New flock".
- A few things are checked as it runs, and would be a panic. A bird only asks for a territory that it can have, has heard and practiced something before it searches, and has been to the place where it learned a phrase. A road has at least two points, a singer's bubble finds a place clear of the badges, and a lesson whose pupil has gone was sung when some year began.

Nobody has listened to the sound or run the page on a real GPU. The tests only check a syllable's pitch and swell, and that playing it doesn't fail.

## The rules
These add to [SPEC.md](SPEC.md). The proved ones must always hold, and so must those that begin with a sentence in bold.

### The birds
- **Proved:** Each territory has exactly one owner, no bird owns two, and an adult's song never changes. Only a young bird can settle, and only where it is, in place of an old owner.
- **Proved:** A settling bird keeps one of the songs that it practiced, and none of the others scores higher. A song scores a point for each syllable that a neighbor sings in the same position. Low notes score nothing if the territory being settled is noisy.
- **Proved:** A territory's neighbors are exactly those beside it with no hedge between. A young bird only hops to a neighbor, and the passing days change no hedge and no noise.
- **Proved:** A young bird only copies from the owner of the territory where it is. Each phrase that it practices is one that you taught it, or one that it heard in that part of a song.
- **Proved:** A copied syllable is credited to the tutor if the tutor sang the same one, and is a slip if not. Following it back always ends at a slip, at you or at one of the first birds. Only a new flock makes up its songs, and those syllables aren't slips.
- **Proved:** A phrase that's copied in a noisy place has no low notes, and the traffic is blamed for just the notes that it masked.
- A young bird makes four visits. If it's hedged in or in a corner it may hear fewer adults, and one is enough.
- It makes for the open territory where it will be best understood, and of songs that tie it keeps the first. If it finds no territory, it flies away.
- Your phrases, and a few slips, are catchy for some years. A young bird that hears one puts it in every song that it practices, and your pupil draws extra listeners. Otherwise birds that match their neighbors would stamp out anything new.

### Lessons
- **Proved:** A second lesson never replaces the first. Any young bird takes one for each part of its song, unless it has given up looking for a territory, and a touch never picks one that has a lesson for that part. A refused lesson changes nothing.
- **Proved:** A bird is only taught with Teach in hand. A lesson changes no bird but its pupil, who forgets nothing, and stays on the map until it settles with every lesson that you didn't undo.
- **Proved:** No bird is in earshot of a territory that hedges shut it off from.
- **A touch on any part of a young bird means that bird,** for Teach and for Listen. Where two overlap, it's the one whose middle is nearer. With Listen, a bubble comes before any bird.
- Any other touch goes to the nearest young bird in earshot that can take the lesson. Earshot is three hops, which may lead through a gap or around a hedge's end.
- **Teach's line leads to the bird that a click would teach.** While the keyboard's marker shows, the line is the marker's, and leads to the bird that Enter would teach.
- A refusal says why, over the map and clear of the zoom buttons. It replaces the last one, and leaves Teach in hand with your phrase.
- Teaching doesn't pause the world.

### Drags and the marker
- A *stroke* is one tap or one whole drag with Hedge, Road or Gap. A hedge from coast to coast has no holes.
- **A drag draws only where it goes,** however the view changes, and it may go on past the edge of the view. Once you take another tool or press Undo, the rest of it draws nothing.
- During a drag by mouse or finger, a key or a button zooms about the pointer. If the map has to move under it even so, the same drag picks up from there once the pointer has gone 6 pixels.
- **A drag by keys lasts while Shift is held,** and the focus is on the map. A zoom doesn't end it. Meanwhile the mouse doesn't move the marker, and Enter, Space, a click and a finger do nothing to the map. The letters' shortcuts don't work, so P doesn't pause.
- At any other time, moving the mouse over the map puts the marker away, unless you're holding Shift to begin a drag. A key or a button zooms about the marker, and keeps it in view.
- **Proved:** Enter and Space only touch a place that the page reckons to be in view.
- If the marker is out of view, they only bring it back. Under the zoom buttons counts as out of view, and in the map's bottom right corner it can't be brought out.

### Undo
- **Undo takes back the whole of one stroke, lesson or clearing, and none of the rest.** It doesn't ask, and its tip says which. Work that changed nothing doesn't count, and there's no redo.
- **Proved:** Your latest piece of work can be undone once, until you go on from another day or, for a lesson, its pupil settles. In the past, Undo changes nothing.
- **Proved:** It puts the hedges, roads, noise and diary back as they were just before that work. The day, the timeline's years and the birds are left alone, except that a lesson's pupil forgets it. If no day has passed, the island is exactly as it was, with the same random numbers.
- **Proved:** Only Undo makes a pupil forget. It keeps all that it has heard, its other lessons, and the other parts of each song that it practices.
- That pupil goes back to the songs that it was practicing before, and can be taught that part again. If it only began to practice after the lesson, it fills the part with the catchiest version that it heard.
- Undo puts away just the undone lesson's trace or lighting, and leaves the pace and the tool. Its button is disabled when there's nothing to take back, and once pressed it hands the focus to the tool in hand.

### The timeline and the diary
- **Proved:** The timeline has the first day of each of the last 200 years, or of as many as are left. Each is the island as that year began, and never changes, whatever you do or undo later. Choosing a year shows that day, and a year that has dropped off never comes back.
- **Proved:** Looking back changes nothing. No day passes and no work takes effect, so today is as you left it.
- A past year is a still picture in a brown frame. Choosing one pauses the world and takes up Listen, which is the only tool there, and is still in hand when you come back. Play, Fast and Faster step through the past at 1, 4 and 10 years a second, and pause at Today. "Back to today" returns to the day that you left.
- **Proved:** "Go on from here" makes today exactly the day that's shown, with its birds, land, diary and random numbers. That diary has all your work from earlier years, even any that you undid after that day, and none from that year on.
- **Proved:** Each lesson that's taken goes in the diary, and only Undo and "Go on from here" take a line out. In the past, the faded lines are just those for work that you hadn't done yet.
- The newest line is first, and the timeline marks its year. A year's work of one kind on the land shares a line, which more of it brings back to the top. A road that breaks a hedge counts only as a road.
- **Proved:** A lesson's line counts the owners, on the day shown, who have both of its syllables ("whole") or just one ("in part"). A syllable only counts if it came from that very lesson through an unbroken line of tutors, so sounding the same isn't enough. A line with no counts has no singer that day, or hadn't been taught yet.
- A lesson with no singer says that its pupil is young, or else gives the last year, up to the day shown, that began with one.
- Touching a lesson's line closes any card, and lights its singers, in solid gold if whole and in stripes if in part. That hides any hatching there, and lasts until you press Escape, tap the map or take another tool. Dragging the map, or tracing a song from the notebook, doesn't end it.

### Questions
- **Proved:** "Clear the land", "New flock" and "Go on from here" only go ahead after a yes.
- Each says what will go and what will stay, and Cancel and Escape change nothing. The past stands still while "Go on from here" asks, and plays on if you say no.
- "New flock" starts the birds, the timeline and the diary afresh, on the same land. "Clear the land" is disabled if there's no hedge and no road.
- **Answering is never a touch.** After you click or tap an answer, a press within 40 pixels of that spot does nothing, on the map or on any control, until half a second has passed without one.

### What you see
- A territory's color comes from its song's pitches. Unrelated songs can share a color, so a pale border marks every change of song.
- A touch is in the territory whose outline is around it. Birds stand inside their own borders, and a hop passes over no third territory. The first birds begin on their perches, and every later owner hops there as it settles.
- A trace is an unbroken red thread from where a phrase began to its singer, with its loops left out. White threads lead to everyone else who sings it, and a badge marks where each syllable began. A trace doesn't move the map, and a badge may hide a pupil.
- **Just the slips are circled.** The first birds' syllables are underlined, on square badges, and your own badges have a gold rim. The list of the commonest songs has no marks, since they're no one bird's.
- **Proved:** A song in that list can be traced exactly when some owner still sings it.
- Tracing one from the list takes up Listen. On a bird's card, a taught middle or ending stands in the openings' column.
- **A singer's bubble never hides where its traced phrase began.** It takes the nearest place that's clear of all three of its phrases' paths, so that it stays still while you touch them. Failing that it clears just the traced path, or else just the badges. It takes no account of the view, so on a zoomed map it may be partly off the screen.
- If that bubble's tail can't reach its singer, a thin line does. The mouse on it closes any other bubble, but one that only opens under the mouse may cover the path.
- The diary is on every page of the notebook. On a desktop it stays in view, and the page above it scrolls.
- **An upright phone has at least 200 pixels of map,** with any tool, down to 320 by 553. The tools, Undo, the pace and the timeline stay whole and in view, and the notebook scrolls in what's left. In a narrow window, Undo is just its arrow.

## Known faults
Each begins paused on the opening day, in a window of 1200 by 720.
- **Enter works on a place that a message hides.** Press T, and Tab to the map. Press Left 13 times, Up 34 times and Enter, which is refused. Within 5 seconds, press G, Down 5 times and Enter. That cuts a hedge under the message.
- **"Its last singer has just flown." piles up,** where it should replace the last message. Go on from year 1, play for 7.75 seconds, and pause. Touch each phrase in the third row of the commonest songs, and three messages cover the map.
- **Undo's tip goes on offering a lesson that it can't take back.** Teach Larch, ring 4695, at (109.4, 48.4). Press Play, and rest the mouse on Undo until Larch settles, about 2 seconds later.
- **The notebook cuts off the Teach button on an upright tablet,** from 761 to about 800 pixels wide. Open the page on a touch screen of 768 by 1024.

## The code
It's all in site/src. Start with rules/world.stet. A `Lesson` is always the viewer's, while a `Learning` says when and where any bird learned a phrase.

| Folder | What it has |
|-|-|
| rules | The birds and their songs, a day at a time, with nothing about how they look |
| map | Where the territories lie, where their owners sit, and how a stroke becomes a hedge or a road |
| history | The years that are kept, which of them is shown, the diary, and what Undo takes back |
| draw | The shaders, and what they're given for each frame |
| sound | How a syllable sounds |
| state | What the page remembers, and what each touch does. dragging.stet says what a drag is |
| views | The canvas, the timeline, the toolbar, the notebook and the questions |
| testing | The page tests' helpers, for opening the page, acting on it, and reading its words, boxes and pixels |

The page uses Stet's look, icons, dialog, tooltips, toasts, shortcuts and gestures, and extra/zoomable's rules and buttons. It leaves out the `Zoomable` view, which enlarges markup and takes every drag, where this canvas has to be redrawn at each zoom and drawn on. It also leaves out extra/data_table and extra/panes, since the notebook has only short lists with nothing to sort, and a fixed width. The timeline is the browser's own slider, since widgets/range_slider has two thumbs. It doesn't use extra/undo, which puts back a whole earlier copy. Undo here has to keep the days that have passed since, and any year has to be seen without leaving today.
