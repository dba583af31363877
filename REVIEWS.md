# Reviews

## 2027-01-09, of 6b364bb

**What I tried.** I played the page in Chromium, on a GPU that's drawn in software: wide, tablet and phone windows, by mouse, touch and keys; presses repeated, paused and at night; the help over a story; a tree that grows under the keys; a full shore; a pinch from one point; a lost GPU; a reload; and 150 random steps. Without the page, I ran 84 worlds of 11 to 15 days with random strandings, fog and presses, and one of 400 days left alone. Nothing panicked, the portions added up on every second of the 400 days, and each recruiter that was swayed only by day called at dusk. Nothing was tried on a real phone or GPU.

Times below count from the page's opening, at 4 frames a second, as `open_coast` in site/src/viewing.tests runs it. The window is 1600 by 1000 unless another is given.

### Bugs, worst first

1. **On a phone with a touch screen, the cards hide the whale and the beach.**
   - Input: open the page at 390 by 800 with `has_touch: true`, and leave it for 9 seconds. Then try 375 by 667.
   - Right: the whole whale and its crowd show, clear of the cards. That's case 8 of the ticket "A secret ends when word is out", and README.md says that a tall window opens on the whale.
   - Seen: at 390 by 800 nearly all of the whale and its crowd of 40 are behind the whale's own card. At 375 by 667 the whole beach is behind the cards, and the whale stays hidden after dragging upward, after Whole coast, and after pressing its card to go and look. Jetwing, watched at the whale, is behind the cards there and at 360 by 740. At 375 by 600 its panel also covers the day, and both buttons are out of sight until it's scrolled.

2. **A bird goes on calling, and wins a crowd, for a carcass that's picked clean.**
   - Input: at 27 seconds, strand a fish at x = 1012. At 35 seconds, watch Sloefoot, which has been kept off it, and press Call for help. Go on to 58 seconds.
   - Right: the call ends when the fish does. README.md says that a choice lasts until the carcass is picked clean, and that a bird knows how much is left.
   - Seen: the pair finishes the fish at about 46 seconds, before Sloefoot has won anyone. At 58 seconds Sloefoot is still calling, and has won 20 birds. Its panel reads "Calling for help with the fish" above "Knows of no carcass.", and has no Keep quiet to stop it with. Of 52 such fish whose finder was urged and called, 36 ended in a call for bare bones.

3. **A story can say that a bird called, while its tree says that it didn't.**
   - Input: at 24 seconds, strand a fish at x = 436. At 54 seconds, pause, watch Stormclaw, and press Call for help twice. Then play on.
   - Right: the notes and the tree agree. The tree marks each bird that has called for that carcass, and the buttons work while paused.
   - Seen: the notes keep "Stormclaw wheels over the roost, calling for help with the fish.", and the tree doesn't mark Stormclaw as having called, then or the next morning.

4. **Some mornings, a bird slips away to its secret with no note.**
   - Input: as the page opens, tap Fog at (500, 680), and strand a seal at x = 500. Read the seal's story at 80 seconds.
   - Right: it has "Smokewing slips off to the seal before the roost wakes.", as it would on other such mornings.
   - Seen: the tree marks Smokewing as having slipped away, and the note is never written. At 60 frames a second, over 150 fogged seals, it was missing on 13 of the 199 mornings on which a bird slipped away.

5. **Near the sides of a wide window, Fog and Wind don't act where they're used.**
   - Input: at 1200 by 540, tap Fog at (1160, 250) and at (160, 250). Then tap Wind at (50, 250).
   - Right: each tap draws or clears a round patch under the pointer, as it does elsewhere.
   - Seen: the first tap draws nothing. The second draws a band out to the window's left edge, and the wind leaves that band as it was. No bird goes there, so only the picture is wrong.

### For the owner to decide

- **A card doesn't always show a press.** The ticket says that the panel and the card show at once whether a bird is recruiting. At 165 seconds Ashcap is recruiting for the whale, and the card reads "Common knowledge" both before and after Keep quiet. README.md gives this as a choice. Should the card count recruiters then too?
- **Call for help may never lead to a call.** Pressed for Duskwing as the page opens, it's still waiting 200 seconds later, since Duskwing got to feed. That keeps SPEC.md's rule over the ticket's "has the bird call", and the panel says so.
- **Keep quiet can't be taken back once the calls are over.** At 385 seconds (Day 6 · Night), Smokewing has won 21 birds for the orca. Press Keep quiet twice with no time between, and it's recruiting again, but has no crowd at dawn. That follows the ticket, but one slip of a finger costs the morning's flight.

## 2027-01-09, a second look, of 0c59e86

**What I tried.** I looked where the review above didn't. In Chromium: two fingers with a brush in hand; which bird a tap picks; phones on their sides, and short laptop windows; a story and the list by touch; a list of 17 stories that changes under the focus; the keys in the help and at the tree's edges; a drag that ends on a button; and the page's memory over ten days. Without the page, I ran 156 worlds of 12 to 14 days with random strandings, fog and presses, and 468 with two carcasses side by side. Nothing panicked, no bird got stuck or stayed out all night, and no caller left its crowd at dawn while its carcass had meat. Nothing was tried on a real phone or GPU. The code hasn't changed since the review above, so its bugs stand. Times and windows are given as they are there.

### Bugs, worst first

1. **With Fog in hand, a pinch can leave a bank of fog, which changes what the birds do.**
   - Input: open the page at 390 by 800 with `has_touch: true`, and choose Fog. Put fingers at (200, 420) and (300, 420), and spread them to (190, 420) and (310, 420). Lift the first, let the second slip one pixel, and lift it.
   - Right: the view zooms, and no fog is drawn. README.md says that a pinch looks around, and with a brush in hand it's the only gesture that does. Two fingers seldom leave the glass at the same instant.
   - Seen: a whole bank appears under the second finger, and the notes say "Birds bound for the whale lose their leader in the fog." At 14 seconds the whale's card reads "4 saw it · 1 followed". Without the one pixel, it reads "3 saw it · 40 followed".

2. **A tap on the middle of a bird can watch the bird behind it.**
   - Input: at 25 seconds, pause, choose Watch, and tap (304, 534), which is the middle of Sootruff's body as it flies toward the whale. To see it close up, tap (304, 538) instead, wait 2 seconds, press `+` five times, and tap (516, 476), at the center of Sootruff's own ring.
   - Right: Sootruff is watched. The hint says "Tap a raven to learn what it knows."
   - Seen: both times the panel shows Frostcap, which is standing behind it, so a press would sway the wrong bird. The tap that does get Sootruff is below its body. Worked out without the page for six moments of the opening world, the same goes for 61 of 857 birds, leaving out those that lie almost on top of another.

3. **The cards hide carcasses in short, wide windows too.** This adds to bug 1 above, which has only upright phones.
   - Input: open the page at 667 by 375 with `has_touch: true`, wait 9 seconds, and then press the whale's card. Or, with a mouse at 1280 by 590, strand walruses at (420, 300), (600, 300) and (800, 300), and wait 9 seconds.
   - Right: the carcasses and their crowds show, at least after going to look at one.
   - Seen: on the phone, the whale and the walrus lie mostly behind the cards and the tools, and going to look still leaves about half of the whale behind the cards. On the laptop, the cards cover half of the whale and nearly all of the East Head walrus, even after Whole coast, and dragging upward moves nothing.

### For the owner to decide

- **A bird that keeps quiet goes on bringing others.** Press Keep quiet for Jetwing as the page opens. The morning's flight gives it 20 followers, as case 2 says. With the button still pressed, it has 23 of its own at 120 seconds and 25 at 200. README.md gives this as a choice, but neither the help nor the panel says so. Should a hushed bird be harder to tail, or the help say that it isn't?
- **On a phone, "The shore is full" covers the tools.** At 390 by 800 with touch, tap the coast five times. The one notice covers Hurry, which is how a viewer would let the ravens clear the shore. After two more taps, three copies lie over all 13 buttons. They go after 5 seconds.
