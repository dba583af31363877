# Ravens at the Stranding

This is a winter coast in the browser, where you can watch one raven's discovery become common knowledge. Four resident pairs guard whatever washes up, and 180 youngsters share a roost inland. A youngster that's driven off a carcass calls over the roost at dusk, and leads a crowd back at dawn. One that gets to feed keeps the secret. You can strand animals, draw fog and sway the birds, to see what changes.

It's written in Stet, and needs a browser with WebGPU.

    stet run      # serves the page at http://127.0.0.1:8080
    stet prove    # takes about a minute
    stet test     # takes about ten minutes on four cores, and needs Chromium

## A first visit

1. Open the page in a laptop's window. It's dawn on Day 2, and two black streams are leaving the roost, for a whale on the left and a walrus on the right. Both cards at the foot of the window read "2 recruiting".
2. Press the whale's card, and the view goes to the whale. Its two owners wear white crowns. About twelve seconds after the page opened, the card reads "Overrun by" forty or so, and a note says "A crowd overwhelms the West Stack pair at the whale."
3. Press `p` to pause, and then press Story under the whale's card. Under "Who led whom" are the owners, Hugin and Munin, and then Jetwing, the first youngster to find it.
4. Press Jetwing's name. A white ring marks the bird, and its panel says "Saw the whale for itself." Press Keep quiet there, and a note says "Jetwing is urged to keep quiet about the whale."
5. Press Escape to close the story, `c` to see the whole coast, and `p` to go on. Tap the middle of the beach, and a seal's card appears, which reads "Washing in".

A colored bead marks a bird that knows the carcass of that color, and a black streak is a bird that's only following. Drag, scroll or pinch to look around. Press `h` to hurry, and `?` for the other keys and some things to try.

## What's proved and what's only tested

Each carcass has *books*, which record its meat, who knows of it, and how each bird's latest *try* for a portion went. The world moves in *steps* of a tenth of a second or less. The proofs hold for any seed, any length of step, and anything that the viewer does. All three of SPEC.md's rules are proved.

1. **A raven knows a carcass only by seeing it or following a bird that does.** To learn by seeing, it must have that carcass in sight. To learn by following, it must be behind a leader that's bound there, and either have the carcass in sight or catch up. Every chain of followers ends at a bird that saw it. What's in sight, and when a follower has caught up, are only tested.
2. **A finder recruits only when it was kept from feeding.** A bird only counts as recruiting while it was kept off at its latest try, whatever the viewer urges. Only such a bird calls over the roost, and only a caller wins followers there. That a recruiter does call, and does lead its crowd back, is only tested.
3. **The portions eaten, hidden and remaining add up to the whole animal.** Those are the three figures that its card is given. A carcass stays on the books until its last portion is eaten, even one that's hidden. That a bird is only fed by a portion that leaves the books is only tested.

The other rules are below, and each list says whether it's proved. A rule that isn't proved is at most tested. Apart from how a try ends, the proofs say what a bird may do, and not that it ever does it. They trust the code for whether a bird is at a carcass, how many youngsters know of one, and how large a crowd each pair needs. They don't cover what the page shows or rule out a panic, and they trust Stet's runtime for pages.

The tests cover what the proofs leave out, in these ways.

- **An audit** in life/audit.tests checks that the birds tell the books and the stories the truth. It looks at every step of 70 days, at steps from 1/240 to 1/10 of a second, while a viewer strands things and draws fog, and on 15 of the days sways birds too. It has its own models of sight, crowds, secrets and choices. It also checks that no bird misses what's in plain sight, and, for a sample of steps, that a bird does the same when the carcasses that it doesn't know are taken away.
- **Scenes and whole worlds** try guarding, stranding, secrets, calls and swaying. For some seeds, they check that a whale becomes common knowledge, that fog keeps a secret and breaks up a stream, and that nobody recruits to a fish. Five days of one world are compared with recorded figures.
- **Page tests** press the controls, read back the cards, notes and stories, and read pixels on a GPU that's drawn in software. The camera is also run frame by frame, in windows of many sizes.

The residents' rims, thinning fog, the aurora, ice floes, shadows and snowflakes have only been looked at. Nothing has been tried on a real phone or GPU, or in a browser other than Chromium.

## The rules

### The coast

These are not proved.

- A day lasts 80 seconds. Nothing is saved, so the page always opens on the same dawn.
- A tap strands a fish, a seal, a walrus, an orca or a whale, at the nearest place with room. The sea brings something too, when the shore is nearly bare. The shore holds six carcasses with meat on them.
- A carcass counts as stranded when it rises in the sea, four seconds before it washes up.
- Fog hides a carcass from its owners and a leader from its followers, and Wind blows it away. Sight is judged by the thickest fog along the line, which is sampled at every fifth of a wingspan.

### Finding and feeding

These are proved.

- A bird only makes for a carcass, or stays at one, that it knows.
- What a bird sees of another is true as of the step's start: where that one is, and whether it's bound for a carcass.
- Except as it sets out on its morning's plan, a bird only follows a leader that it can see. It never stays with one that has turned to another carcass.
- A bird only tries at the carcass that it's at. The owners and the crowd are the birds that were there when the step began.
- A try gets one portion exactly when the raven knows the carcass, meat is left, and it isn't kept off. A youngster is kept off when an owner is there and the crowd is too small, as a crowd of one always is.
- A meal is *quiet* exactly when too few youngsters were there to overwhelm the pair. Otherwise it's *in a crowd*.
- A portion that's carried off counts as hidden, and belongs to the bird that took it. That bird starts nothing else until it reaches the hiding place. Only it digs the portion up, and only there.

These are not proved.

- It takes 6, 9 or 12 youngsters to overwhelm a pair, depending on the pair.
- Each owner goes to the carcass with the most meat left, of those that it knows of on its own shore, so a pair may be split for a while. Both may be away at once, on patrol or for the night, and a lone youngster may then feed.
- An owner won't set out on a patrol if there's thick fog anywhere on the way, even at its nest.
- A bird that knows a carcass knows how much is left, without going to look. No bird starves.

### Calls

These are proved.

- Each morning, a youngster only plans to follow a bird that's going back to where it was kept off, or to where it fed in a crowd. The plan is for that one trip.
- No bird calls for a carcass that's picked clean. After every step from dusk until first light, no bird plans to follow another to one.

These are not proved.

- Left to itself, a bird that's kept off recruits only if there's enough meat to be worth sharing, whether or not word is out.
- A bird calls for one carcass at a time, which is the one with the most meat of those that it's recruiting for.
- When Keep quiet or the last portion cuts a call short, the birds that it won leave the wheel over the roost and go their own way. They also go their own way if their caller doesn't go back to that carcass, or turns from it.
- Once a day has begun, that morning's plans stand, even if a carcass is picked clean or word gets out.
- At dawn, a bird that knows of nothing may tail a neighbor that has fed in a crowd.

### Secrets

*Word of a carcass is out* once a youngster has fed there in a crowd, or once 20 youngsters know of it. Residents don't count, and a call over the roost isn't enough. Until then, a bird whose latest try there was a quiet meal has a *secret*. A carcass is *common knowledge* once more than half of the youngsters know of it.

These are proved.

- Word of a new carcass isn't out, and a try puts it out exactly when it feeds a youngster in a crowd. Once word is out it stays out, and the reason for it never changes.
- Each morning, a bird only plans to slip away to a secret of its own, and no youngster plans to follow it.

These are not proved.

- A bird with a secret answers no call, and slips away at first light unless it has a crowd to lead. Once word is out, it goes back after sunrise, and no card, panel or new note speaks of a secret.
- A passerby may tail a bird to its secret by day, since being followed isn't recruiting.

### Swaying

A watched youngster has two buttons, Call for help and Keep quiet, beside each carcass with meat that it knows. A *choice* is for one bird and one carcass.

These are proved.

- The books accept a press exactly when it's for a youngster that knows the carcass, and meat is left. The other button switches the choice, and the same one clears it. A new carcass has no choice set.
- A bird that's urged to call counts as recruiting exactly while it was kept off at its latest try, however small the find. With no choice set, it decides for itself.
- A bird never calls for a carcass while it's urged to keep quiet about it. If it's so urged at first light, it doesn't plan to lead a crowd there.
- From dusk until first light, urging a bird to keep quiet lets go every bird that planned to follow it there. For the rest of the day, a press changes no bird's plan for setting out.
- A press moves no portion, and changes no other choice.

These are not proved.

- A press reaches the books. It leaves alone a flight that's already under way, and every other bird but a crowd that's let go. Its choice lasts until it's changed or the carcass is picked clean.
- For a bird that has fed or hasn't tried, Call for help waits until it's kept off, and the panel says so.
- A carcass that a bird is urged to call for comes before its others. But a press about one carcass doesn't disturb tonight's call for another, or the crowd that it won, so the new choice has its turn at the next dusk.
- A bird that starts recruiting while the calls are on leaves its perch, or another's crowd, to call. Once they're over, it keeps any plan to follow, and calls at the next dusk.
- A bird that keeps quiet can still be tailed, and can answer another's call.
- A bird that's left to decide again goes by what it thought when it was last kept off.
- Each press gets a note, on the coast and in the story. If a bird that's urged to keep quiet is the first to be driven off, that note ends "It keeps quiet."

### Stories and notes

Each carcass has a *story*, which has four parts.

- **The spread** charts how many youngsters saw it and how many followed, from the stranding until now or until it was picked clean. It shows the nights, and when word got out and when it became common knowledge. Its scale rises in jumps from 4 to 180, so that a secret shows as well as a crowd does.
- **Who led whom** is a tree with every bird that knows, once, in order of learning. Residents appear, but never count as youngsters.
- **Who got the meat** has four shares: the residents', the youngsters' before word was out, theirs after, and what's left. A bird's *take* is what it took off the carcass, to eat or to hide. The page compares the take of the story's *finder*, which is the first youngster to learn in either way, with the others' average. A half rounds up, so 0.25 reads 0.3.
- **Its notes** are all there, oldest first.

These are proved.

- A portion adds one to the take of the bird that got it, and to no other's. Digging one up adds nothing.
- A youngster's portion counts as "after" exactly when word was already out, or that meal put it out.
- After every step and stranding, each carcass on the books has a story. Its four shares add up to the whole animal, its takes add up to what's eaten and hidden, and it has every bird that knows.
- A story only gains a bird that knows, under the bird that it followed. Adding to a story never changes a bird's leader or time, or a note. So a note of a secret isn't taken back when word gets out.

These are not proved.

- A story agrees with its card, is never started over, and outlasts its bones. Keeping it changes nothing that a bird does.
- The list of stories has every carcass with meat and the 12 most recently picked clean, newest stranding first. An open story keeps up with the world and keeps the reader's place, and it stays open if it drops off the list.
- Birds that learn in the same step go by their numbers. One that catches up with its leader just after the last portion has gone is counted at the chart's end.
- The tree marks a bird as it starts to call or sets off to slip away, and not when it plans to. The first to do each on a day gets a note at that moment, so the notes agree with the tree.
- Word getting out, common knowledge and the last portion are each noted once, as they happen. The note of word gives whichever of its two reasons came first. From then on, a bird that's kept off and won't recruit is noted with "So small a find isn't worth a call."

### The controls and the view

None of these is proved.

- The arrow keys aim a tool, and `u` uses it. From when a second finger lands until all have lifted, no tool acts.
- Watch picks the bird whose body has its middle nearest, and shows what it knows and who it learned that from. Pressing a bird's name in a story, a note or the panel watches that bird too.
- A card's Story button opens its story, Stories or `s` opens the list, and Escape closes either. In a story, up and down scroll, and the other keys still work the tools. Its tree takes all four arrows, and Enter watches a bird. A click on a row unfolds it, unless it's on the name.
- A story fills a window that's up to 720 pixels wide, or up to 960 by 520. In a larger one, the coast narrows to make way for it.
- A card that reads "Overrun" or "Common knowledge" doesn't count its recruiters, even after a press.
- A bank of fog is gray, with a dark outline. A resident has a white rim and a crown, which is 11 pixels wide from afar, and shrinks to 6 as the coast gets as small as it is on a phone.
- A tall window opens on the whale, as near to the roost as it can.
- A watched bird's panel scrolls if it's long, and stops short of the cards. On a phone, only the latest note shows with it.
- In a small window, Fog, Wind and Watch have no icons, so that the tools fit in two rows, or in one on a phone's side.

The controls leave the coast in sight, by touch or mouse, in any window from 360 by 600 upright or 667 by 375 on its side. With a story open beside the coast, those sizes are of what's left for the coast. This is only tested.

- In the opening view and after Whole coast, the whole beach is above the cards and the tools. A carcass that's still washing in may be behind them until it lands.
- A carcass that you've gone to, its crowd, and a watched bird are kept clear of those and of the panel, until you move the view yourself. The view moves, and draws back if it must. A bird that's flying across the crowd may swing out of sight for a moment.
- The view keeps to one thing at a time. So going to a carcass, or pressing Whole coast, counts as moving it from a watched bird.

## Known limits

- Near the sides of a very wide window, such as 1200 by 540, Fog and Wind don't act where they're tapped.
- On a phone, "The shore is full" covers the tools for a few seconds, and its copies stack.

## The code

The code is in site/src. Start with rules/feast.stet, and then read life/errands.stet.

- **rules/** has the books.
- **life/** has the birds and their coast. There, conduct.stet says how the birds' doings have to agree with the books, calling.stet has a call from its start to its end, and journal.stet says what's noted and when.
- **picture/** has the shaders.
- **page/** has the controls and the camera, and app.stet puts each frame together.

A test sets a scene by hand with life/rehearsal.tests, runs a whole world with life/playback.tests, and looks at the page with viewing.tests. The models in life/audit/ are kept apart from the code that they check, on purpose.

The page uses Stet's look, icons, gestures, dialog, shortcuts, toasts and tooltips, and extra/data_table for the list of stories. The tree has extra/tree_view's state, keys and rows, but not its scrolling box, in which a row slides away as a branch above it grows. The page leaves extra/zoomable, which scales markup, since the canvas is redrawn by its own camera at each zoom. The cards aren't a data_table, since they're buttons that stand in their carcasses' order, with nothing to sort or filter. A story isn't in a dialog, which would block the tools, or in extra/panes, since it has one width and comes and goes. Stet has no part for charts.
