# Reviews

## 2027-01-08, of d065601

I found two bugs, both in what's shown. No coin, turn, secret or saved race went wrong.

### What I tried
- On the built server, 150 random races and expeditions, 50 at a time, with two to six travelers, bots, repeated and late moves, and four kills. Every step, hoard, total, order and record matched a separate model. Of about 6,900 turns by people, none with a plant to make played itself, and all with nobody nearby did.
- An upgrade from e92457b, with a lobby, a camp and a turn with no choice all waiting. Each was kept as it was, with its deadline.
- A stranger on a started expedition, staff against other accounts, and packings, starts and rematches sent at once. Huge codes, legs and seats, a full talk and a 21st race.
- On the page: replays, a race that plays itself out, a rematch that's called off, late and lost calls, an outage of ten minutes with the tab hidden or shown, a phone's screen, and odd names.

### Bugs
1. **A replay at camp is taken away when the next leg starts.**
   - Input: Ann, Bo and Cy go on 3 legs on a road of 7, pack 12, 8 and 5, and walk home. At camp, Bo packs 4 and presses Replay. Three seconds later, Ann and Cy pack.
   - Right answer: Bo goes on watching leg 1, with the present turn beside it. NOTES.md says that I can replay any finished leg, "and the replay stays until I leave it". It does stay for a leg before the one that has just ended.
   - What it did: his board and story jumped to the gate of leg 2, and the replay's controls went. Pressing "Leg 1" then opened that leg at its end, so his place was lost. The same happened to a paused replay of leg 2 when the second camp's clock ran out.
2. **Characters that can't be seen give two travelers one name, or leave one with none.**
   - Input: a race whose travelers joined as `Sam`, `Sam` + U+FFFC, `Sam` + U+2800, U+202E alone, and U+200B + `Zoe`.
   - Right answer: each Sam is followed by a color, and everyone has a name and an initial. NOTES.md says that no two travelers "are shown under the same name", that invisible characters are ignored in comparing, and that every initial can be read. A blank name is refused, as U+200B alone is.
   - What it did: in Chromium, no Sam got a color, and the turn's card had two plant buttons that both read "Sam". U+202E was accepted and sent as an empty name, so that traveler had a blank button and a blank row. Neither they nor Zoe had an initial on the board.

### For the owner to decide
Each of these is a turn with only a walk to make that still waits, for up to a day.
- **In a party of four or more, about half of the turns with an empty pack and someone nearby still wait:** 591 of 1,131 in my random races that had at least two people, against 3 of 206 with two or three travelers. This is the open question in NOTES.md.
- **A turn can wait although everyone can tell that the pack is empty.** NOTES.md allows that, but How to play says that you then "walk on without being asked".
  - Ann, Bo, Cy and Di, in that order, pack 4, 12, 10 and 9 on a road of 7, and walk unless it says otherwise. Bo plants on Di in round 1 and is bitten, and Di is bitten in round 2. In round 3 Ann plants on Bo, Bo on Di, and Di on Cy.
  - Bo's plant shows that Ann's coin went to him, and Di's that she has passed it on. Yet in round 4 Di is asked to walk home, and has a day.
- **It also waits after a plant that no person could think went to me,** though NOTES.md counts only those that someone could.
  - A bot, Bo, a second bot and Di, in that order, pack 4, 10, 4 and 11 on a road of 7, and walk until Di is bitten in round 2. The first bot then plants on Bo, and the next two walk. Bo and Di both know that her pack is empty, and her turn waits.
  - Playing it would tell Di who got the coin, so it may be the note that should change.
