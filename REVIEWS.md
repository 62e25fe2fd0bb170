# Reviews

## 2027-01-08, of d065601

I found two bugs, both in what's shown. No coin, turn, secret or saved race went wrong.

### What I tried
- On the built server, 150 random races and expeditions, 50 at a time, with two to six travelers, bots, repeated and late moves, and four kills. Every step, hoard, total, order and record matched a separate model. Of about 6,900 turns by people, none with a plant to make played itself, and all with nobody nearby did.
- An upgrade from e92457b, with a lobby, a camp and a turn with no choice all waiting. Each was kept as it was, with its deadline.
- A stranger on a started expedition, staff against other accounts, and packings, starts and rematches sent at once. Huge codes, legs and seats, a full talk and a 21st race.
- On the page: replays, a race that plays itself out, a rematch that's called off, late and lost calls, an outage of ten minutes with the tab hidden or shown, a phone's screen, and odd names.

### Bugs
1. **A replay at camp is taken away when the next leg starts.**
   - Input: Ann, Bo and Cy go on 3 legs on a road of 7, pack 12, 8 and 5, and walk home. At camp, Bo packs 4 and presses Replay. Three seconds later, Ann and Cy pack.
   - Right answer: Bo goes on watching leg 1, with the present turn beside it. NOTES.md says that I can replay any finished leg, "and the replay stays until I leave it". It does stay for a leg before the one that has just ended.
   - What it did: his board and story jumped to the gate of leg 2, and the replay's controls went. Pressing "Leg 1" then opened that leg at its end, so his place was lost. The same happened to a paused replay of leg 2 when the second camp's clock ran out.
2. **Characters that can't be seen give two travelers one name, or leave one with none.**
   - Input: a race whose travelers joined as `Sam`, `Sam` + U+FFFC, `Sam` + U+2800, U+202E alone, and U+200B + `Zoe`.
   - Right answer: each Sam is followed by a color, and everyone has a name and an initial. NOTES.md says that no two travelers "are shown under the same name", that invisible characters are ignored in comparing, and that every initial can be read. A blank name is refused, as U+200B alone is.
   - What it did: in Chromium, no Sam got a color, and the turn's card had two plant buttons that both read "Sam". U+202E was accepted and sent as an empty name, so that traveler had a blank button and a blank row. Neither they nor Zoe had an initial on the board.

### For the owner to decide
Each of these is a turn with only a walk to make that still waits, for up to a day.
- **In a party of four or more, about half of the turns with an empty pack and someone nearby still wait:** 591 of 1,131 in my random races that had at least two people, against 3 of 206 with two or three travelers. This is the open question in NOTES.md.
- **A turn can wait although everyone can tell that the pack is empty.** NOTES.md allows that, but How to play says that you then "walk on without being asked".
  - Ann, Bo, Cy and Di, in that order, pack 4, 12, 10 and 9 on a road of 7, and walk unless it says otherwise. Bo plants on Di in round 1 and is bitten, and Di is bitten in round 2. In round 3 Ann plants on Bo, Bo on Di, and Di on Cy.
  - Bo's plant shows that Ann's coin went to him, and Di's that she has passed it on. Yet in round 4 Di is asked to walk home, and has a day.
- **It also waits after a plant that no person could think went to me,** though NOTES.md counts only those that someone could.
  - A bot, Bo, a second bot and Di, in that order, pack 4, 10, 4 and 11 on a road of 7, and walk until Di is bitten in round 2. The first bot then plants on Bo, and the next two walk. Bo and Di both know that her pack is empty, and her turn waits.
  - Playing it would tell Di who got the coin, so it may be the note that should change.

## 2027-01-08, a second look, of 5cf724f

The code is as it was for the review above, so its two bugs stand. I found three more, all on the page. The first can cost a player their move.

### What I tried
- The built server with Chromium, in real time: slow connections, a device whose clock is wrong, double clicks where a button is replaced by a move, quick changes of loot, a remark typed while another is being sent, and eight windows on one race.
- Back and Forward between an expedition and its rematch, signing out in another tab, a password changed elsewhere during my turn, and three runs of random steps.
- Windows from 320 to 1280 pixels wide, dark mode, and names in Hebrew and Arabic.
- An upgrade from the first finished build, 80c17de, with a record, a rematch, namesakes and two races under way. Everything was kept and played on, and a full talk kept its order through three kills.
- Data behind a link, which worked. A second server on the same data, and a journal cut short, were each refused with a reason.
- 300 races at once, each with five bots on a road of 25. All finished, and I saw no turn more than 35 ms overdue.
- Joining with an address that's invited or taken, inviting a member again, and a member's address as ADMIN_EMAIL.

### Bugs
1. **After one slow reply, the clock shows time that I don't have, turn after turn.**
   - Input: three people race on a road of 13, at 30 seconds a turn. The first mover's replies take 4 seconds as the race starts, by Chromium's network throttling. Once her clock appears, her connection is fast again. Everyone walks for two rounds, and in round 3 she takes her time. Her device's clock is right.
   - Right answer: her clock counts down to the turn's deadline, at least once the connection is good. She decides by it how long she can think, and NOTES.md gives her "the whole of the host's time".
   - What it did: in rounds 2 and 3 her clock read 0:32 with 28 seconds left. It read 0:05 when the server walked for her, so she lost her chance to plant. With replies that took 8 seconds, it read 0:09 then.
   - A scene shows it with `tab.set_network(:late_reply(2s), only: "games/clock")` before the start, though not with 6 or 8 seconds.
   - The clock also stays wrong if the device's is corrected during a race. When I put a page's `Date.now` right by five minutes, its player's next turn read 0:00 with 28 seconds left.
2. **On a smaller phone, a later leg's plant buttons are below the screen.**
   - Input: Margaret Thompson hosts Robert Williams, Christopher Green, Alexandra Novak, Edward Harrington and Florence Okafor, for 3 legs on a road of 7. They walk home, and let the camp's clock run out. The first to move on leg 2 opens the page in a window of 375 by 553.
   - Right answer: all five plant buttons are in sight. NOTES.md says that on a phone "my move buttons stay in sight", and excepts only a window under 480 pixels high.
   - What it did: two plant buttons showed, with the top edge of a third. The other two, and the warning about the lost space, took scrolling to find.
   - One button is also out of sight there if everyone packed in time. At 375 by 667, one is cut off after a drawn loot, and one is wholly out of sight if she also looks back at leg 1. All of these fit at 390 by 800, the size that's tested.
3. **In the talk, a Hebrew or Arabic name lands in the middle of its owner's remark.**
   - Input: a player named `דנה` says `3 coins only`. She then says the name of another player, `محمد`, followed by ` has 12`.
   - Right answer: her name, and then her remark in one piece, as for anyone else. The story keeps such names apart from its words.
   - What it did: from left to right, the first line read "3", her name, "coins only". The second read his name, her name, "has 12", which seems to say that she is the one with 12.

### For the owner to decide
- **An absent host blocks a rematch for good.** Ann hosts one, and then goes away or is disabled. The finished race only ever offers hers, which neither the other players nor an admin can start or call off. They have to open a new race and send its link.
- **One player can wipe out the talk.** Cy's 100 remarks pushed out all that the host had said, and stayed after he was removed.
- **A player can be named "The chest".** When they win, the heading is "The chest wins!" and each record says that it was won by "The chest", just as when nobody wins.
- **Two limits in README.md are as it says.** Someone who was removed came back under a second account and read the talk, and a "Bo" with a Cyrillic "о" sat beside Bo with no color on either.
