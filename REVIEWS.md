# Reviews

## 2027-01-09, of 6b364bb

**What I tried.** I played the page in Chromium, on a GPU that's drawn in software: wide, tablet and phone windows, by mouse, touch and keys; presses repeated, paused and at night; the help over a story; a tree that grows under the keys; a full shore; a pinch from one point; a lost GPU; a reload; and 150 random steps. Without the page, I ran 84 worlds of 11 to 15 days with random strandings, fog and presses, and one of 400 days left alone. Nothing panicked, the portions added up on every second of the 400 days, and each recruiter that was swayed only by day called at dusk. Nothing was tried on a real phone or GPU.

Times below count from the page's opening, at 4 frames a second, as `open_coast` in site/src/viewing.tests runs it. The window is 1600 by 1000 unless another is given.

### Bugs, worst first

1. **On a phone with a touch screen, the cards hide the whale and the beach.**
   - Input: open the page at 390 by 800 with `has_touch: true`, and leave it for 9 seconds. Then try 375 by 667.
   - Right: the whole whale and its crowd show, clear of the cards. That's case 8 of the ticket "A secret ends when word is out", and README.md says that a tall window opens on the whale.
   - Seen: at 390 by 800 nearly all of the whale and its crowd of 40 are behind the whale's own card. At 375 by 667 the whole beach is behind the cards, and the whale stays hidden after dragging upward, after Whole coast, and after pressing its card to go and look. Jetwing, watched at the whale, is behind the cards there and at 360 by 740. At 375 by 600 its panel also covers the day, and both buttons are out of sight until it's scrolled.

2. **A bird goes on calling, and wins a crowd, for a carcass that's picked clean.**
   - Input: at 27 seconds, strand a fish at x = 1012. At 35 seconds, watch Sloefoot, which has been kept off it, and press Call for help. Go on to 58 seconds.
   - Right: the call ends when the fish does. README.md says that a choice lasts until the carcass is picked clean, and that a bird knows how much is left.
   - Seen: the pair finishes the fish at about 46 seconds, before Sloefoot has won anyone. At 58 seconds Sloefoot is still calling, and has won 20 birds. Its panel reads "Calling for help with the fish" above "Knows of no carcass.", and has no Keep quiet to stop it with. Of 52 such fish whose finder was urged and called, 36 ended in a call for bare bones.

3. **A story can say that a bird called, while its tree says that it didn't.**
   - Input: at 24 seconds, strand a fish at x = 436. At 54 seconds, pause, watch Stormclaw, and press Call for help twice. Then play on.
   - Right: the notes and the tree agree. The tree marks each bird that has called for that carcass, and the buttons work while paused.
   - Seen: the notes keep "Stormclaw wheels over the roost, calling for help with the fish.", and the tree doesn't mark Stormclaw as having called, then or the next morning.

4. **Some mornings, a bird slips away to its secret with no note.**
   - Input: as the page opens, tap Fog at (500, 680), and strand a seal at x = 500. Read the seal's story at 80 seconds.
   - Right: it has "Smokewing slips off to the seal before the roost wakes.", as it would on other such mornings.
   - Seen: the tree marks Smokewing as having slipped away, and the note is never written. At 60 frames a second, over 150 fogged seals, it was missing on 13 of the 199 mornings on which a bird slipped away.

5. **Near the sides of a wide window, Fog and Wind don't act where they're used.**
   - Input: at 1200 by 540, tap Fog at (1160, 250) and at (160, 250). Then tap Wind at (50, 250).
   - Right: each tap draws or clears a round patch under the pointer, as it does elsewhere.
   - Seen: the first tap draws nothing. The second draws a band out to the window's left edge, and the wind leaves that band as it was. No bird goes there, so only the picture is wrong.

### For the owner to decide

- **A card doesn't always show a press.** The ticket says that the panel and the card show at once whether a bird is recruiting. At 165 seconds Ashcap is recruiting for the whale, and the card reads "Common knowledge" both before and after Keep quiet. README.md gives this as a choice. Should the card count recruiters then too?
- **Call for help may never lead to a call.** Pressed for Duskwing as the page opens, it's still waiting 200 seconds later, since Duskwing got to feed. That keeps SPEC.md's rule over the ticket's "has the bird call", and the panel says so.
- **Keep quiet can't be taken back once the calls are over.** At 385 seconds (Day 6 · Night), Smokewing has won 21 birds for the orca. Press Keep quiet twice with no time between, and it's recruiting again, but has no crowd at dawn. That follows the ticket, but one slip of a finger costs the morning's flight.
