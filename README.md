# Ravens at the Stranding

A winter coast in the browser, written in Stet and drawn by WebGPU. Four resident pairs of ravens guard whatever washes up, and 180 youngsters share a roost inland. A youngster that's driven off a carcass wheels over the roost at dusk, and leads a crowd back at dawn. One that gets to feed keeps quiet, and slips away before the others wake. A day lasts 80 seconds.

- **Strand** a fish, a seal, a walrus, an orca or a whale by tapping. The sea brings something too, when the shore is nearly bare.
- **Draw fog,** or blow it away. It hides a carcass from its owners, and a leader from its followers.
- **Watch** a raven, to read what it knows and who it learned that from.
- Drag, scroll or pinch to look around, or press a carcass's card to go to it. You can pause and hurry, and `?` lists the keys.

A colored bead marks a bird that knows the carcass of that color. A black streak is a bird that's only following.

    stet run                 # serves it at http://127.0.0.1:8080
    stet prove; stet test    # the tests take a few minutes, and need Chromium

## The rules

Each carcass keeps its books in site/src/rules, and other code can only change them through the methods there.

**Proved,** of those books:
- The portions eaten, hidden and remaining always add up to the original carcass. So do the three figures that are worked out for its card.
- A raven that knows a carcass is on record as having seen it, or as having followed a bird that knew it. Every chain of followers ends at a bird that saw it, and recording one bird tells no other.
- The birds' senses record a sighting only after the sight check has passed, and a following only of the bird that's being followed. The prover takes the page's runtime on trust for this one.
- A raven is marked as recruiting only while its latest try at the meat was turned away.
- A try gets one portion exactly when the raven knows the carcass, meat is left, and the raven isn't barred. A youngster is barred when there's a guard and the crowd is too small, and a crowd of one is always too small.

**Only tested:**
- That the birds tell the books the truth: the distances and fog in the sight check, the count of guards and youngsters at a carcass, that only a bird marked as recruiting calls over the roost, and that a carcass isn't dropped until its last hidden portion is eaten. life/audit.tests checks these at every step of twenty days, while a viewer strands things and draws fog at random.
- That a whale becomes common knowledge, that fog keeps a secret and breaks up a stream, and that nobody recruits to a fish. These are tried for some seeds.
- The picture and the page's text. app.tests reads pixels where the birds, their marks, the carcasses, caches, fog and scenery should be, on a GPU that's drawn in software. The aurora, ice floes, shadows and snowflakes have only been looked at, and nothing has been run on a real GPU.

## Where the brief is silent

- It takes 6, 9 or 12 youngsters to overwhelm a pair, depending on the pair. A pair guards the largest carcass that it knows of on its own shore, and won't patrol in fog.
- A finder that's kept off recruits only if there's enough meat to be worth sharing.
- Being followed isn't recruiting. Hopeful birds also tail a neighbor that has fed in a crowd, or a passerby that's making for a carcass, so a secret can leak by day.
- A portion counts as hidden from when it's carried off, and only its owner digs it up.
- A bird that knows a carcass also knows how much is left, without going to look. No bird starves.
- The shore holds up to six carcasses with meat on them.
- The page always opens on the same dawn, a day into the story.

## The code

In site/src, rules/ has the books, life/ has the birds and their coast, picture/ has the shaders, and page/ has the controls. Start with rules/feast.stet, and then life/errands.stet.

The page uses Stet's look, icons, gestures, dialog, shortcuts, toasts and tooltips. It leaves extra/zoomable, which scales markup, since the canvas is redrawn by its own camera at each zoom. It leaves extra/data_table too, since the cards are buttons that stand in their carcasses' order, with nothing to sort or filter.
