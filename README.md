# A Map of Sparrow Songs

An island of 224 territories, each painted in the color of its owner's song. A song is three phrases of two colored shapes. A young bird visits the adults nearby, joins fragments of their songs together, and looks for a territory where it will be understood. Over the generations, dialects grow along the hedges and roads.

    stet run     # serves it at http://127.0.0.1:8080, for a browser that has WebGPU
    stet test    # runs the tests, some of which need Chromium

## What you can do
- **Listen** (L). Touch a bird, or any phrase on the map or in the notebook. A red thread shows the path by which the phrase arrived, with its loops left out, and white ones lead to everyone else who sings it. Touch a young, yellow bird to watch it learn.
- **Hedge** (H). Drag to plant one. It snaps to the borders, and stops both songs and young birds.
- **Road** (R). Drag to lay one. It breaks through hedges, and masks the low notes in the hatched territories beside it.
- **Gap** (G). Drag to cut through a hedge or dig up a road.
- **Teach** (T). Compose a phrase, give it to one young bird, and watch how far it goes.

You can also zoom, pause (P), hurry the years along, turn on the sound, clear the land, or start a new flock and watch dialects form out of babble.

## Its rules
These are proved, in site/src/rules:
- Each territory has exactly one owner, and no bird owns two.
- An adult's song never changes. Only a young bird can settle, and only in place of an old one.
- A settling bird keeps one of the songs that it practiced, and none of the others scores higher with its new neighbors. In a quiet place, a song gets full marks just when every neighbor sings it.
- A syllable is put down to a tutor exactly when the phrase that it was copied from has the same syllable there. Following tutors back always ends at that syllable, marked as a slip or as the viewer's. Copying never marks one as the viewer's.
- A phrase that's copied in a noisy place has no low notes.
- A territory's neighbors are exactly those beside it that have no hedge between.

These are only tested:
- The exact score of a song, which is the number of audible syllables that it shares with each neighbor.
- A phrase was really copied from the adult who owned the place where it was heard, and young birds only hop between neighbors, toward where they'll be understood.
- A hedge that's drawn from coast to coast has no holes, and a road makes the territories near it noisy.
- Dialects form and part along hedges, low notes die out in traffic, and a taught phrase spreads and only passes a hedge by a gap.
- A drawn path is unbroken, and the picture and the notebook show what the world holds. Those tests read the pixels of a software GPU.

Nobody has listened to the sound or run the page on a real GPU. The tests only check a syllable's pitch and swell, and that playing it doesn't fail.

## Where the brief is silent
- The first birds have no tutors, so their syllables are marked as slips of their own kind: made up.
- An old bird stays until a young one takes over, so no territory is ever empty. A young bird that finds none flies away, unless you taught it.
- A young bird makes four visits. If it's hedged in, it may hear fewer than four adults.
- Your phrases, and a few slips, are catchy for some years. A young bird that hears one puts it in every song that it practices, and your own pupil draws extra listeners. Without that, birds that match their neighbors would tend to stamp out anything new.
- A territory's color comes from its song's pitches. Unrelated songs can share a color, so a pale border marks every change of song.

## The code
It's all in site/src. Start with rules/world.stet.

| Folder | What it has |
|-|-|
| rules | The birds and their songs, a day at a time, with nothing about how they look |
| map | Where the territories lie, and how a stroke becomes a hedge or a road |
| draw | The shaders, and what they're given for each frame |
| sound | How a syllable sounds |
| state | What the page remembers, and what each touch does |
| views | The canvas, the toolbar and the notebook |

The page uses Stet's look, icons, tooltips, toasts, shortcuts and gestures, and extra/zoomable's rules and buttons. It leaves out the `Zoomable` view, which enlarges markup and takes every drag, where this canvas has to be redrawn at each zoom and drawn on. It also leaves out extra/data_table and extra/panes, since the notebook has only short lists with nothing to sort, and a fixed width.
