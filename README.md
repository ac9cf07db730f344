# A Map of Sparrow Songs

An island of 224 territories, each painted in the color of its owner's song. A song is three phrases of two colored shapes. A young bird visits the adults nearby, joins fragments of their songs together, and looks for a territory where it will be understood. Over the generations, dialects grow along the hedges and roads.

    stet run     # serves it at http://127.0.0.1:8080, for a browser that has WebGPU
    stet test    # runs the tests, some of which need Chromium

## What the owner has decided
- **A second lesson never replaces the first.** A bird takes one lesson for each of the three parts of its song. A touch on the ground or on an adult goes to the nearest young bird in earshot that has none for that part. A touch on a young bird that has one is refused, and so is a touch where all in earshot have one. A refusal says why, changes no bird, and leaves Teach in hand with your phrase.
- **A touch on any part of a young bird means that bird.** Where two overlap, it's the one whose middle is nearer. One that has given up refuses a lesson, and says why. Listen opens that same bird's card, unless you touch a bubble.
- **The first birds' syllables aren't copying slips.** They're a beginning of their own, which only a new flock has, and they're underlined, on a square badge where they began. A syllable is circled as a slip only if a bird miscopied it from a tutor.
- **"Clear the land" and "New flock" ask first,** and say what will go and what will stay. With no hedge and no road, "Clear the land" is disabled.
- **Answering a question is never a touch.** After you click or tap an answer, a press within 40 pixels of that spot does nothing, on the map or on any control, until half a second has passed without one.
- **A singer's bubble never hides where its traced phrase began.** It moves aside from the badges and the red thread. A bubble that only opens under the mouse may cover them.
- **An earlier year is shown exactly as it was,** whatever you've done since. That's its first day, before anything that you did in it.
- **Looking back changes nothing.** The island goes on as if you'd never looked.
- **Undo takes back the whole of one piece of your work, and none of the rest.** If you undo it on the same day, the island goes on as if you'd never done it.
- **A drag by keys lasts while Shift is held.** A zoom, P and the mouse don't end it, and the mouse doesn't move its marker.
- **No zoom adds to a stroke,** and Teach's line leads to the bird that a click would teach. While the keyboard's marker shows, the line is the marker's, and leads to the bird that Enter would teach.
- **An upright phone has at least 200 pixels of map,** with any tool, down to 320 by 553. The tools, Undo, the pace and the timeline stay whole and in view, and the notebook scrolls in what's left.
- **Nothing but Undo makes a pupil forget.** It forgets that phrase and nothing else, and can be taught another for that part.
- **A lesson is only credited with syllables that trace back to it,** through tutors. Sounding the same isn't enough.
- **A lesson may go three hops,** through a gap or around a hedge's end, as songs do.
- **One tutor is enough** for a bird that's hedged in.
- **Only the noise of the territory being settled counts** in a score.
- **Teaching doesn't pause the world.**
- **"Go on from here" brings back work that was undone after that day,** with its line in the diary.
- **A drag may go on past the edge of the view.**
- **A trace doesn't move the map.**
- **A lesson's badges, and its place on the card, stay as they are,** though a badge may hide its pupil, and a taught middle or ending stands in the openings' column.

One limit remains: nothing is saved, so a reload starts afresh, without your hedges, roads, lessons and diary.

## Known faults
Each begins paused on the opening day, in a window of 1200 by 720.
- **Enter works on a place that a message hides.** Press T, and Tab to the map. Press Left 13 times, Up 34 times and Enter, which is refused. Within 5 seconds, press G, Down 5 times and Enter. That cuts a hedge under the message.
- **"Its last singer has just flown." piles up,** where it should replace the last message. Go on from year 1, play for 7.75 seconds, and pause. Touch each phrase in the third row of the commonest songs, and three messages cover the map.
- **Undo's tip goes on offering a lesson that it can't take back.** Teach Larch, ring 4695, at (109.4, 48.4). Press Play, and rest the mouse on Undo until Larch settles, about 2 seconds later.
- **The notebook cuts off the Teach button on an upright tablet,** from 761 to about 800 pixels wide. Open the page on a touch screen of 768 by 1024.

## What you can do
- **Listen** (L). Touch a bird, or any phrase on the map or in the notebook. A red thread shows the path by which the phrase arrived, with its loops left out, and white ones lead to everyone else who sings it. Touch a young, yellow bird to watch it learn.
- **Hedge** (H). Drag to plant one. It snaps to the borders, and stops both songs and young birds.
- **Road** (R). Drag to lay one. It breaks through hedges, and masks the low notes in the hatched territories beside it.
- **Gap** (G). Drag to cut through a hedge or dig up a road.
- **Teach** (T). Compose a phrase, give it to one young bird, and watch how far it goes.
- **Undo** (Ctrl+Z or Cmd+Z) takes back your latest stroke, lesson or clearing, without asking, and its tip says which. A stroke is one tap or one whole drag, and what changed nothing doesn't count. There's one step, and no redo. The diary and the timeline's marks follow, and the day, the pace and the tool stay as they are. It's disabled in the past, and just after "New flock" or "Go on from here".
- **Look back.** The timeline under the map has the last 200 years, and then Today. Choosing a year pauses the world, and only Listen works there. Play, Fast and Faster step through the past at 1, 4 and 10 years a second, and pause at Today. "Back to today" returns to the day that you left.
- **Read your diary.** The notebook lists your work, newest first, and the timeline marks its years. A lesson's line counts the owners who sing it whole and in part, on the day shown. Touch the line to light their territories, until you press Escape, touch the map or take another tool.
- **Try again.** In the past, "Go on from here" asks, and then makes that day today. The later years go, and so does your work from that year on.

With a keyboard, Tab to the map. The arrows move a marker, Enter touches the map there, and Shift with an arrow drags. A key or a button zooms about the marker, and keeps it in view. If anything else has put it out of view, Enter or Space only brings it back. Moving the mouse over the map puts the marker away, unless you're holding Shift to drag.

You can also zoom, pause (P), hurry the years along, turn on the sound, clear the land, or start a new flock and watch dialects form out of babble.

## Its rules
These are proved about the birds, in site/src/rules:
- Each territory has exactly one owner, and no bird owns two.
- An adult's song never changes. Only a young bird can settle, and only in the territory where it is, in place of an old owner.
- A settling bird keeps one of the songs that it practiced, and none of the others scores higher with its new neighbors. A song scores a point for each syllable that a neighbor sings in the same position. In a noisy territory, low notes score nothing.
- A territory's neighbors are exactly those beside it that have no hedge between. A young bird only ever hops to a neighbor, and the passing days change no hedge and no noise.
- A young bird only copies from the owner of the territory where it is. Each phrase that it practices is one that you taught it, or one that it heard in that part of a song.
- A copied syllable is credited to the tutor if the tutor sang the same one, and is a slip if not. Following a syllable back from tutor to tutor always ends at a slip, at you or at one of the first birds.
- A phrase that's copied in a noisy place has no low notes, and the traffic is blamed for just the notes that it masked.
- No bird is in earshot of a territory that hedges shut it off from.
- A lesson changes no bird but its pupil, who forgets nothing. Any young bird will take one, unless it has given up looking for a territory or already has one for that part. A refused lesson changes nothing.
- A bird that you've taught stays on the map until it settles. Each phrase that you taught it, and didn't undo, is then in its song.
- A pupil that forgets a lesson keeps all that it has heard, its other lessons, and the other parts of each song that it practices. No other bird changes.

These are proved about the timeline, the diary and Undo, in site/src/history:
- The timeline has the first day of each of the last 200 years, or of as many as are left. Each is the island as it was when that year began, and never changes. Choosing a year shows that day. A year that has dropped off the start never comes back.
- Choosing a year changes nothing on the island or in the diary. While you look at the past, no day passes and no hedge, road or lesson takes effect, so today is as you left it.
- "Go on from here" makes today exactly the day that's shown, with its birds, land, diary and random numbers. That diary has all your work from earlier years, and none from that year on. It also has any work that you undid after that day, so that work comes back.
- A lesson's line counts the owners, on the day shown, who have both of its syllables ("whole") or just one ("in part"). A syllable only counts if it came from that very lesson, through an unbroken line of tutors. A line with no counts has no singer that day, or hadn't been taught yet.
- Each lesson that's taken goes in the diary, and a refused one doesn't. In the past, the faded lines are just those for work that you hadn't done yet. Only Undo and "Go on from here" take a line out.
- Undo puts the hedges, roads, noise and diary back as they were just before your latest piece of work. If that was a lesson, its pupil forgets it. The day, the timeline's years and all else about the birds stay as they are.
- If no day has passed, the island after Undo is exactly the one from before that work, with the same random numbers.
- Your latest piece of work can be undone, once, until you go on from another day or, for a lesson, its pupil settles. While you look at the past, Undo changes nothing.

These are proved about the page:
- A bird is only taught with the Teach tool in hand, and a touch never picks a pupil who has a lesson for that part.
- Only a new flock makes up its songs, and only Undo makes a pupil forget.
- A song in the notebook's list can be traced exactly when some owner still sings it.
- "Clear the land", "New flock" and "Go on from here" only go ahead after a yes.
- Enter and Space only touch a place that the page reckons to be in view.

Where the proofs stop:
- **What your touch means is only tested.** That includes which bird a touch teaches, which hedges and noise a stroke makes, whether it changed anything, and whether the marker is in view. It also includes where one drag ends and the next begins, and so whether Undo takes back a whole drag, and whether a press is just the rest of a double click.
- **What you see is only tested.** Nothing is proved of the picture, a traced path, what a bubble hides, or how the notebook shows these facts.
- **That the birds do anything is only tested.** Their rules would all hold if none ever moved or settled, or if each heard one adult and practiced one song.
- The birds' rules are proved a day at a time. That the sixty years before the opening are made of such days is only tested.
- "New flock" starts the birds, the timeline and the diary afresh, so none of their rules reaches across it.

These are only tested:
- Dialects form and part along hedges, low notes die out in traffic, and a taught phrase spreads and only passes a hedge by a gap.
- A searching bird makes for the open territory where it will be best understood, and of songs that tie it keeps the first. Both are compared with a plain model, on hedged and noisy land.
- A hedge that's drawn from coast to coast has no holes, and a road makes the territories near it noisy. The page tests also check, as they go, that the birds' land is the one that has been drawn.
- A touch counts as being in the territory whose outline is around it. A touch on any part of a young bird teaches that bird or nobody. Any other lesson goes to the nearest bird that can take it, which is the one that the pointer's line leads to, and stays on the side of the hedge that you touched, unless there's a short way around.
- Owners and young birds stand inside their own borders, wherever the roads run, and a hop passes over no third territory.
- Every tool works by the keyboard alone, and a key or a button that zooms keeps the marker in view.
- A drag draws only where it goes, whether the one before was made with keys, a mouse or a finger, and however the view changes during it. Teach's line stays with the mouse through a zoom.
- After any run of hedges, clearings, lessons, undoings, looks back and fresh tries, each day and its diary are the ones that a plain model reaches by living it again from year 1.
- One Undo takes a whole drag and no more, by mouse, finger or keys, whatever is pressed in the middle of it, and a finger can undo its tap on a phone. The tip names the work, the pace and the tool stay, and just the undone lesson's trace or lighting is put away.
- A year's work of one kind on the land shares a line, and what changed nothing leaves none. A lesson with no singer says that its pupil is young, or the last year that began with one.
- The page shows the chosen year, the same at every visit, and steps through the past at the stated paces. Just a chosen lesson's singers are lit, and the timeline marks the diary's years. Looking back and going on work by keyboard, and by finger on a phone.
- On nine sizes of upright phone, the map has its 200 pixels, the hint takes a few lines, and no control is cut off.
- Only Teach's newest refusal shows, over the map and clear of the zoom buttons. The first birds begin on their perches.
- Cancel and Escape change nothing, and each question can be answered by keyboard and on a phone. A double click or tap on any answer only answers it.
- The red thread runs unbroken from where a phrase began to its singer, white ones reach everyone else who sings it, and each badge is in the territory where its syllable began.
- A singer's bubble touches no badge and no red thread, and its phrases can be touched. That's tried for every owner's traces, in three of the opening years and on four other islands.
- Just the slips are circled, and just the first birds' syllables underlined, on the map and in the notebook. Your own badges have a gold rim. A pale border marks every change of song, and the colors, shapes, hedges and hatching are those of the world. Some of those tests run the shaders on the CPU, and the rest read the notebook or the pixels of a software GPU.

These are checked as it runs, and would be a panic: that a bird only asks for a territory that it can have, that it has heard and practiced something before it searches, that it has been to the place where it learned a phrase, that a singer's bubble finds a place clear of the badges, and that a lesson whose pupil has gone was sung when some year began.

Nobody has listened to the sound or run the page on a real GPU. The tests only check a syllable's pitch and swell, and that playing it doesn't fail.

## Where the brief is silent
- An old bird stays until a young one takes over, so no territory is ever empty. A young bird that finds none flies away, unless you taught it.
- A young bird makes four visits. If it's hedged in or in a corner, it may hear fewer than four adults.
- A marker under the zoom buttons counts as out of view. In the map's bottom right corner it can't be brought out, so Enter does nothing there.
- The notebook's list of the commonest songs has no marks, since its songs are no one bird's.
- Tracing a song from the notebook takes up the Listen tool.
- A singer's bubble takes the nearest place that's clear of all three of its phrases' paths, so that it stays still while you touch them. Failing that it clears just the traced one, or if the thread leaves no room, just the badges. If its tail can't reach the singer, a thin line does. The mouse on it closes any other bubble. It takes no account of the view, so on a zoomed map it may be partly off the screen.
- A past year is a still picture, in a brown frame. Listen stays in hand when you come back from it.
- The past stands still while "Go on from here" is asking, and plays on if you say no.
- More work of one kind in a year brings its line back to the top of the diary. A road that breaks a hedge is only a road there.
- A lesson's "last sung" is the last year up to the day shown.
- A lesson's singers are solid gold if they sing it whole and striped if in part, which hides any hatching there. Choosing a lesson closes a bird's card. Dragging the map, or tracing a song from the notebook, leaves it chosen.
- A lesson can't be undone once its pupil has settled, since an adult's song never changes. Undo is then disabled, and doesn't reach back to earlier work.
- Work can be undone in a later year. Its line and mark go, but the years that began in between still show it, as they were.
- A pupil that forgets goes back to the songs that it was practicing before. If it only began to practice after the lesson, it fills that part with the catchiest version that it heard.
- Undo in the middle of a drag takes back what has been drawn, and the rest of that drag draws nothing. Nor does it once you've taken another tool.
- During a drag by keys, Enter, a click and a finger do nothing to the map, and the letters' shortcuts don't work, since Shift is held. So P doesn't pause. Moving the focus off the map ends the drag.
- During a drag by mouse or finger, a key or a button zooms about the pointer. If the map has to move under it even so, the drag picks up from there once the pointer has gone 6 pixels, and draws nothing in between. It's still one stroke.
- In a narrow window, Undo is just its arrow. Once pressed, it hands the focus to the tool in hand.
- A new refusal replaces the last one.
- The first birds begin on their perches. Every later owner hops there as it settles.
- The diary is on every page of the notebook. On a desktop it stays in view, and the page above it scrolls.
- Your phrases, and a few slips, are catchy for some years. A young bird that hears one puts it in every song that it practices, and your own pupil draws extra listeners. Without that, birds that match their neighbors would tend to stamp out anything new.
- A territory's color comes from its song's pitches. Unrelated songs can share a color, so a pale border marks every change of song.

## The code
It's all in site/src. Start with rules/world.stet.

| Folder | What it has |
|-|-|
| rules | The birds and their songs, a day at a time, with nothing about how they look |
| map | Where the territories lie, where their owners sit, and how a stroke becomes a hedge or a road |
| history | The years that are kept, which of them is shown, the diary, and what Undo takes back |
| draw | The shaders, and what they're given for each frame |
| sound | How a syllable sounds |
| state | What the page remembers, and what each touch does |
| views | The canvas, the timeline, the toolbar, the notebook and the questions |

The page uses Stet's look, icons, dialog, tooltips, toasts, shortcuts and gestures, and extra/zoomable's rules and buttons. It leaves out the `Zoomable` view, which enlarges markup and takes every drag, where this canvas has to be redrawn at each zoom and drawn on. It also leaves out extra/data_table and extra/panes, since the notebook has only short lists with nothing to sort, and a fixed width. The timeline is the browser's own slider, since widgets/range_slider has two thumbs. It doesn't use extra/undo, which puts back a whole earlier copy. Undo here has to keep the days that have passed since, and any year has to be seen without leaving today.
