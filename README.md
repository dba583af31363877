# Ravens at the Stranding

A winter coast in the browser, written in Stet and drawn by WebGPU. Four resident pairs of ravens guard whatever washes up, and 180 youngsters share a roost inland. A youngster that's driven off a carcass wheels over the roost at dusk, and leads a crowd back at dawn. One that gets to feed keeps quiet, and slips away before the others wake, until word is out. A day lasts 80 seconds.

- **Strand** a fish, a seal, a walrus, an orca or a whale by tapping. The sea brings something too, when the shore is nearly bare.
- **Draw fog,** or blow it away. A bank is gray, with a dark outline. It hides a carcass from its owners, and a leader from its followers.
- **Watch** a raven, to read what it knows and who it learned that from. A tap, or `u`, picks the bird whose body has its middle nearest.
- **Sway** a watched youngster, by Call for help or Keep quiet beside a carcass that it knows.
- **Read a carcass's story,** by its card's Story button, or from the list that Stories and `s` open. Escape closes it.
- **Press a bird's name,** in a story, a note or the watched bird's panel, to watch that bird.
- Drag, scroll or pinch to look around, or press a carcass's card to go to it. From when a second finger lands until all have lifted, no tool acts. The arrow keys aim a tool, and `u` uses it. You can pause and hurry, and `?` lists the keys.

A white crown and rim mark a resident. A colored bead marks a bird that knows the carcass of that color. A black streak is a bird that's only following.

    stet run                 # serves it at http://127.0.0.1:8080
    stet prove; stet test    # the tests take a few minutes, and need Chromium

## The rules

**Word of a carcass is out** once a youngster has fed there in a crowd, or once 20 youngsters know of it. Residents don't count, and a call over the roost isn't enough. Until then, a quiet meal there is a secret: the bird slips away to it at first light, and answers no call. From then on it's nobody's secret, and the bird goes back after sunrise, though one that has already planned its morning keeps that plan.

A note says when word gets out, once for each carcass, and gives whichever of the two came first. From then on, a bird that's kept off and won't recruit is noted as "So small a find isn't worth a call."

**A call ends with its carcass.** When that's picked clean, its callers stop, and the birds that they've won over go their own way, as after Keep quiet. Here too, a morning's plans stand.

**Each carcass has a story,** which outlasts its bones. The list has every carcass with meat and the 12 most recently picked clean, newest stranding first. An open story keeps up with the world, and stays open if it drops off the list. It has:
- **The spread:** how many youngsters saw it and how many followed, from the stranding until now or until it was picked clean, with the nights, and where word got out and where it became common knowledge.
- **Who led whom:** every bird that knows, once, under the bird that it followed, in order of learning. Residents appear, but never count as youngsters.
- **Who got the meat:** a bird's *take* is what it took off the carcass, to eat or to hide, and digging a portion up adds nothing. The shares of the residents, the youngsters before word was out, the youngsters after, and what's left add up to the animal. The meal that puts word out counts as after. The *finder* is the first youngster to learn of it, in either way.
- **Its notes,** all of them, oldest first.

A story agrees with its card, and its notes agree with its tree. A bird is marked as it starts to call or sets off to slip away, and the first to do each on a day gets a note at that moment. No bird's leader or time, and no note, changes later. Stories only watch, and change nothing that a bird does.

**The viewer can sway a youngster,** about any carcass with meat that it knows. A choice is for one bird and one carcass, and lasts until that's picked clean. The other button switches it, and the same one leaves it to the bird again. Each press gets a note, on the coast and in the story.
- **Call for help** has it recruit however small it thinks the find. But a finder still recruits only when it was kept from feeding, as SPEC.md says. So for a bird that has fed or hasn't tried, the choice waits until it's kept off, and the panel says so.
- **Keep quiet** stops it from recruiting, however large the find. If it's calling it stops, and the birds that it has won over go their own way. If it's the first to be driven off, that note ends "It keeps quiet."
- Once a day has begun, that morning's plans stand.

A bird never calls for a carcass while it's urged to keep quiet about it. A press changes no other bird's choice, and moves no portion. Until a button is pressed, having the buttons changes nothing that a bird does.

**The controls leave the coast in sight,** by touch or mouse, in any window from 360 by 600 upright or 667 by 375 on its side. With a story open beside the coast, those sizes are of what's left for the coast.
- In the opening view and after Whole coast, the whole beach is above the cards and the tools. A carcass that's still washing in may be behind them until it lands.
- A carcass that you've gone to, its crowd, and a watched bird are kept clear of those and of the panel, until you move the view yourself. The view moves, and draws back if it must. A bird that's flying across the crowd may swing out of sight for a moment.
- The view keeps to one thing at a time. So going to a carcass, or pressing Whole coast, counts as moving it from a watched bird.

## What's proved and tested

Each carcass has *books*, which record its meat, who knows of it, and how each bird's latest *try* for a portion went. They're in site/src/rules, and life/conduct.stet says how the birds' doings have to agree with them. The world moves in *steps* of a tenth of a second or less. The proofs hold for any seed, any length of step, and anything that the viewer does.

**Proved, of knowing:**
- A raven that knows a carcass either saw it, or followed a bird that knew it. Every chain of followers ends at a bird that saw it, and no bird can simply tell another.
- To learn by seeing, a bird must have that carcass in sight. To learn by following, it must be behind a leader that's bound there, and either have the carcass in sight or catch up with that leader. There's no other way to learn.
- A bird only makes for a carcass, or stays at one, that it knows.
- What a bird sees of another is true as of the step's start: where that one is, and whether it's bound for a carcass.
- Except as it sets out on its morning's plan, a bird only follows a leader that it can see. It never stays with one that has turned to another carcass.

**Proved, of feeding and recruiting:**
- A try gets one portion exactly when the raven knows the carcass, meat is left, and it isn't kept off. A youngster is kept off when an owner is there and the crowd is too small. A crowd of one is always too small.
- A bird only tries at the carcass that it's at. The owners and the crowd are the birds that were there when the step began.
- A meal is *quiet* exactly when too few youngsters were there to overwhelm the pair. Otherwise it's *in a crowd*.
- A raven only counts as recruiting while it was kept off at its latest try. Only such a bird calls over the roost, and only a caller wins followers there.
- No bird calls for a carcass that's picked clean, so none is won over for one. After every step from dusk until first light, no bird plans to follow another to one. That such a bird also leaves the wheel over the roost is only tested.
- Each morning, a youngster only plans to follow a bird that's going back to where it was kept off, or to where it fed in a crowd. The plan is for that one trip. None plans to follow a bird that's slipping away to a secret.

**Proved, of secrets:**
- Word of a new carcass isn't out. A try puts it out exactly when it feeds a youngster in a crowd.
- Once word is out, it stays out.
- Each morning, a bird only plans to slip away to a carcass where its latest try was a quiet meal, where no youngster has fed in a crowd, and that fewer than 20 youngsters know.

**Proved, of portions:**
- The portions eaten, hidden and remaining always add up to the whole animal. Those are the three figures that its card is given.
- A carcass stays on the books until its last portion is eaten, even one that's hidden.
- A portion that's carried off belongs to the bird that took it, which starts nothing else until it reaches the hiding place. Only that bird digs it up, and only there.

**Proved, of stories:**
- A portion adds one to the take of the bird that got it, and to no other's. Digging one up adds nothing.
- A youngster's portion counts as "after" exactly when word was already out, or that meal put it out.
- The reason that word got out never changes.
- After every step and stranding, each carcass on the books has a story. Its four shares add up to the whole animal, its takes add up to what's eaten and hidden, and it has every bird that knows.
- A story only gains a bird that knows, under the bird that it followed. Adding to a story never changes a bird's leader or time, or a note. That a story is never started over, and outlasts the bones, is only tested.

**Proved, of swaying:**
- A bird never calls for a carcass while it's urged to keep quiet about it. If it's so urged at first light, it doesn't plan to lead a crowd there.
- A bird that's urged to call counts as recruiting exactly while it was kept off at its latest try. With no choice set, it decides for itself.
- The books accept a press exactly when it's for a youngster that knows the carcass, and meat is left. The same button clears the choice, and the other switches it. A new carcass has no choice set. That a press reaches the books is only tested.
- A press moves no portion, and changes no choice but that bird's about that carcass.
- From first light until dusk, a press changes no bird's plan for setting out. That it leaves a flight that's already under way alone is only tested.
- From dusk until first light, urging a bird to keep quiet lets go every bird that planned to follow it there.

**Where the proofs stop.**
- They say what a bird may do, and not that it ever does it, apart from how a try ends. So it isn't proved that a recruiter calls or leads its crowd back, even one that's urged to.
- They trust the code for what's in sight, when a follower has caught up, whether a bird is at a carcass, how many youngsters know of one, and how large a crowd each pair needs.
- They don't cover what the page shows or rule out a panic, and they trust Stet's runtime for pages.

**Only tested:**
- That the birds tell the books the truth. life/audit.tests checks every step of 70 days, at steps from 1/240 to 1/10 of a second, while a viewer strands things and draws fog, both at random and in the birds' way, and on 15 of the days sways birds too. It checks that:
  - sightings and followers agree with a separate model of distance and fog, and no bird misses what's in plain sight;
  - each bird that's counted is at the carcass, and each that's served is at the meat;
  - a bird is only fed by a portion that leaves the books;
  - a youngster is up before the sun exactly when it has a secret and no crowd to lead, and none with a secret answers a call;
  - each story has the right times, order, takes and marks, is never started over, and notes each of its three milestones once, in the step that it happens;
  - after every step and press, a note of a call or of slipping off names a bird that's marked so, and each day with either has one such note;
  - a choice lasts until it's pressed again, a bird that's urged to call and was kept off is calling once it's home at dusk, and a press disturbs no other bird but the crowd that's let go;
  - a bird does the same when the carcasses that it doesn't know are taken away. This is tried at each change of errand, and for a sample of other steps.
- That once word is out, a quiet meal no longer keeps a bird from a call, and no card, new note or watched bird calls it a secret. secrets.tests tries this on drawn histories.
- That until a button is pressed, the birds do what they did before there were stories or buttons. life/world.tests compares five days of one world, in which no call outlasts its carcass, with figures from the older code.
- Which carcass a swayed bird calls for, that it leads its crowd back, and the notes of a press. life/swaying.tests plays these out in a whole world.
- The buttons, and that a phone's panel hides neither them nor its bird. buttons.tests uses a youngster that knows six carcasses, since I found no play of the page that has one kept off all six.
- That the controls leave the coast in sight. page/sight.tests runs the camera frame by frame in drawn windows, and clearance.tests checks the page's layouts and pictures. Those use Chromium's fonts, and no real phone has been tried.
- That no tool acts during a pinch. tools.tests has up to three fingers come and go in a random order.
- Which bird a tap picks. picture/birds.tests tries the middle of each, at any time of day.
- Which stories are listed, and all that's worked out from one for the page: the chart, the tree, the counts through each bird, the finder and the average. stories.tests reads these back, presses the names, and checks that the reader's place is kept. That rests on the browser's scroll anchoring, and has only been tried in Chromium.
- Which carcass a pair guards, that it won't set out through fog, that the shore holds six, and where an animal lands.
- That a whale becomes common knowledge, that fog keeps a secret and breaks up a stream, and that nobody recruits to a fish. These are tried for some seeds.
- The picture, the keys and the page's text, including each card's status and the field notes. app.tests reads pixels where the birds, their marks, the carcasses, caches, fog and scenery should be, on a GPU that's drawn in software. The residents' rims, thinning fog, the aurora, ice floes, shadows and snowflakes have only been looked at, and nothing has been run on a real GPU.

## Where the brief is silent

- It takes 6, 9 or 12 youngsters to overwhelm a pair, depending on the pair.
- Each owner goes to the carcass with the most meat left, of those that it knows of on its own shore. So a pair may be split between two for a while.
- Both owners may be away at once, on patrol or for the night, and a lone youngster may then feed.
- An owner won't set out on a patrol if there's thick fog anywhere on the way, even at its nest.
- A finder that's kept off recruits only if there's enough meat to be worth sharing. Word being out doesn't change that, but the viewer can.
- A bird that's left to decide again goes by what it thought when it was last kept off.
- A bird calls for one carcass at a time: the one with the most meat, of those that it's urged to call for, or else of all that it's recruiting for.
- A press about one carcass doesn't disturb tonight's call for another, or the crowd that it won. The new choice has its turn at the next dusk.
- A bird that starts recruiting while the calls are on leaves its perch, or another's crowd, to call. Once they're over, it keeps any plan to follow, and calls at the next dusk.
- A bird that keeps quiet can still be tailed, and can answer another's call.
- A card that reads "Overrun" or "Common knowledge" doesn't count its recruiters, even after a press.
- A passerby may tail a bird to its secret by day. Being followed isn't recruiting.
- A bird that knows a carcass knows how much is left, without going to look.
- If a caller doesn't go back to the carcass that it called for, or turns from it on the way, the birds that it won over go their own way.
- A bird goes by its latest try at a carcass. If it's kept off after a quiet meal, it has no secret there.
- The notes are a log, so one that was written before word got out isn't taken back.
- At dawn, a bird that knows of nothing may tail a neighbor that has fed in a crowd.
- Sight is judged by the thickest fog along the line, which is sampled at every fifth of a wingspan.
- A portion counts as hidden from when it's carried off, and only its owner digs it up.
- No bird starves.
- The shore holds up to six carcasses with meat on them, and an animal lands at the nearest place with room.
- A tall window opens on the whale, as near to the roost as it can.
- A watched bird's panel scrolls if it's long, and stops short of the cards. On a phone, only the latest note shows with it.
- In a small window, Fog, Wind and Watch have no icons, so that the tools fit in two rows, or in one on a phone's side.
- In a wide window the coast narrows to make way for a story. A story fills the screen if that's up to 720 pixels wide, or up to 960 by 520, as a phone on its side is.
- In a story, up and down scroll, and the other keys still work the tools. Its tree takes all four arrows, and Enter watches a bird. A click on a row unfolds it, unless it's on the name.
- A carcass is stranded when it rises in the sea, four seconds before it washes up. It's common knowledge once more than half of the youngsters know.
- Birds that learn in the same step go by their numbers. One that catches up with its leader just after the last portion has gone is counted at the chart's end.
- A bird has slipped away once it sets off, and not when it plans to.
- An average that ends in a half rounds up, so 0.25 reads 0.3.
- The chart's scale rises in jumps, from 4 to 180, so that a secret shows as well as a crowd does.
- A crown is 11 pixels wide from afar, and shrinks to 6 as the coast gets as small as it is on a phone.
- A reload starts afresh. Nothing is saved, and the page always opens on the same dawn, a day into the story.

## The code

In site/src, rules/ has the books, life/ has the birds and their coast, picture/ has the shaders, and page/ has the controls and the camera. Start with rules/feast.stet, and then life/errands.stet. life/swaying.stet has what a press does to the birds, life/journal.stet keeps the stories, and page/reader.stet shows them. The audit's checks are in life/audit/, with a file for each rule.

The page uses Stet's look, icons, gestures, dialog, shortcuts, toasts and tooltips, and extra/data_table for the list of stories. The tree has extra/tree_view's state, keys and rows, but not its scrolling box, in which a row slides away as a branch above it grows. It leaves extra/zoomable, which scales markup, since the canvas is redrawn by its own camera at each zoom. The cards aren't a data_table, since they're buttons that stand in their carcasses' order, with nothing to sort or filter. A story isn't in a dialog, which would block the tools, or in extra/panes, since it has one width and comes and goes. Stet has no part for charts.
