# Notes

## Open questions
None.

## Rules that must always hold

### Who may see and do what
- A visitor can read how to play, create an account, reset their password and sign in, and nothing else.
- Anyone who is signed in can open a race, and is its host. Only the host can add bots, remove and bar someone, call the race off or start it.
- Anyone who has a race's code can see who is going, on what road and for how many legs, and can join until it starts. They see nothing else of it unless they join.
- Once the host has removed me from a race, I never have a seat in it again, and see nothing more of it.
- Nobody is put in a race by someone else, and nobody has two seats in one.
- Only a race's players can read its talk or add to it, and only in their own name. A remark is never changed, and only goes when the talk is full or the race is called off.
- Staff and admins look after accounts. They see no more of a race than anyone else, and nor does its host.

### Secrets
- Only I choose my loot, unless the camp's clock has run out, and it stays packed for as long as I'm waiting to start.
- Until the race or the leg is over, I see no pack's total but my own, even after its owner is home. Only the giver and the receiver are told who got a planted coin, and only the victim is told how much the chest ate.
- Until then, nothing that I'm sent, deadlines included, tells me more of another's loot or pack, or of whom the chest is following, than the finished legs, the moves and the bites do.
- A bot knows only what a person in its seat would.

### The race
- The road, the time for a turn and the number of legs never change once a race is opened. Nobody joins or leaves once it has started.
- Every traveler in a race has a color and a name that no other has, and that name has an initial that I can see.
- I set off from the gate, on the host's road, with the loot that I last packed, or that was drawn for me at camp.
- Only I take my turn, unless it plays itself or my time has run out, and then it's one ordinary walk. A turn on which I could plant never plays itself. A turn is never taken twice, and what has happened is never rewritten.
- On my turn I walk two spaces, or walk one and plant one of my coins on someone nearby.
- A planted coin leaves one pack as it enters the other. Every coin is in a pack or in the chest, and no pack holds less than nothing. Once I'm home, my coins never change.
- After each round the chest bounds three spaces toward the richest traveler still on the road, choosing the one farthest from home in a tie. If it reaches them it stops there and empties their pack. It never touches anyone else's.
- Whoever brings the most coins home wins, counting every leg of an expedition. Equal bests share the win, and nobody wins with nothing.

### Clocks and deadlines
- I get the whole of the host's time for each turn that doesn't play itself, and a camp lasts as long, but at least 2 minutes. No deadline ever moves.
- A turn's or a camp's clock never shows over a second more than I have. On a good connection it's right to a second, within ten seconds of the connection recovering or of my device's clock being changed.

### Expeditions
Each leg is a race, so the rules above hold within it. Those on who may see and do what hold for the expedition as a whole.
- My hoard is 7 coins for each leg, less my loot on the finished legs, and always has at least 3 for each leg to come. That goes for bots too.
- My total is exactly my hauls on the finished legs. Hoards and totals change only when a leg ends.
- The next leg starts when everyone has packed or the camp's time is up, and no sooner. The lowest total moves first, and equal totals keep their order from the leg before.
- A move or a packing that was meant for one leg is refused in another.

## Other rules that a player would notice

### Gathering
- A road has an odd number of spaces from 7 to 25, so that everyone can plant once and still get home in the same round.
- Loot is 3 to 12 coins, and can be changed until the race starts. It can't start until everyone has packed, and the turn order is then drawn at random.
- The host can't leave a race, but can call it off until it starts. One person can host 20 unfinished races at a time.
- The host confirms before removing a person, though not a bot. That person is told "The host has removed you from this race." by its link, its code, or the button for it if it's a rematch. Their remarks stay, and other races are unaffected.
- Whoever leaves by choice may come back, and has to pack again. If they leave while the host is still confirming, they haven't been removed.

### On the road
- The chest starts just far enough behind the gate to catch half of the party, rounded down, if they all only walk. It goes backward as readily as forward, and chases someone even when every pack on the road is empty. If the richest are tied and on the same space too, it follows the one who is later in the turn order.
- "Nearby" is within two spaces of where my one step lands, and still on the road. I may plant as I step home, and a walk that would pass home ends there.
- Wherever the page says that I have a step to spare, it warns that planting leaves me a space behind, whatever is in the packs. On the last space it says neither, since either move gets me home.
- The board shows one move a second, and skips ahead if it's over four behind. My own turn is offered at once, even while the board is catching up.

### Waiting
- The host allows 30 seconds, 2 minutes or a day for a turn. A bot's turn, and one that plays itself, take up to four seconds, so that people can follow what happens. These times run whether or not anyone has the page open, but after an outage only the turn or the camp that was waiting is lost.
- On a slow connection a clock may show too little. It isn't shown until the page has once heard the server's time, and the page doesn't wait over nine seconds for each try.
- The race's tab has "Your turn!" in its title while a turn waits for me, even if it has been hidden since before the start. While a camp does, that title and my list of races say "Time to pack!" Before the start there's no clock, and the list says "Pack your loot". A browser may delay a hidden tab's title by a minute, and a phone may stop it.

### Turns that play themselves
- My turn plays itself if nobody is nearby, or if the sums below show that my pack is empty. Everyone sees that, so the sums use only what each person knows. Bots aren't shown deadlines, so nothing is kept from them here, and if I'm the only person, every turn on which I can't plant plays itself.
- The sums show it when the most that I could be carrying is nothing. That starts at the most that I was allowed to pack, falls by one when I plant, and is nothing once I'm bitten. It rises by one with each plant that went to me, or that could have and may have left a person in doubt. Any person other than me and the giver counts as in doubt if the coin could also have gone to someone who is neither them nor me. That includes the coin's receiver, though they know where it went. When someone else is bitten, I can't have had more than they did, or as much if the chest would have chosen me in a tie. Nothing subtler is worked out, such as that two packs can't both have got one coin, or what the chest's heading implies when it bites nobody.
- Whether a turn plays itself is settled as it begins, and never changes while it waits.
- Meanwhile my card says that I'm walking on and why, in place of the button. If both reasons apply, it gives the empty pack. Nobody is shown a clock, and neither my tab's title nor my list of races says that it's my turn.
- A walk that I send during the pause is accepted, and is that turn's one walk. The story and the replay tell it as any other.

### On an expedition
- The host chooses a single race, which is the default, or an expedition, and the invitation says which. Unless the host has set the form's road, choosing an expedition sets it to 7, and choosing a single race to 13. A rematch's form uses the last road instead, if the kind of race is the same.
- An expedition needs three travelers, bots included. It keeps one link, talk, party and set of cloaks, and counts as one race, for a host's limit and in a record. A leg has no winner of its own.
- Only the amounts of loot that my hoard can spare are offered or accepted, and I have to pack even if that's just one. Nothing goes back into a hoard, and what's left at the end counts for nothing.
- When a leg ends, and unless it was the last, the party camps. I see who has packed and the coming order, and can change my loot until the leg starts. Whoever packs last starts it, so they can't change theirs.
- If I haven't packed when the camp's clock runs out, my loot is drawn, and each allowed amount is as likely. Only I am told how much, and the notice stays until the next leg starts.
- Bots pack at once, and allow for the others' hoards when they guess at their loot. A bot plays to win the leg, whatever the totals are.
- Its players always see which leg it is, and each traveler's hoard, haul on each finished leg and total. A hoard as shown still includes the present leg's loot.

### Afterward
- When the last traveler is home, the players see what everyone brought, and can replay that race or leg with every pack open.
- While I look at a finished leg, my turn or the camp stays on the screen, and a replay keeps its place, playing or paused, until I leave it. When a leg starts, I go to it only if I'm on the leg that has just ended, and haven't begun its replay or that stands at its end.
- My record counts every race that I've finished, with or without bots, and lists the latest 50. An expedition's coins are my total.
- Any player of a finished race or expedition can host its rematch, which has as many bots, suggests as many legs, and begins with full hoards and no score. The others choose whether to join, and while one is gathering, asking for another joins it instead. Its seats go to whoever comes first, and its host can remove someone to make room.

### Names
- A name has up to 24 characters, and two people may have the same one. Its initial is its first character that's neither invisible nor a space. A name with none is refused, and one that's already saved is shown as "Traveler". Invisible characters are those that Unicode says may be ignored, such as U+200B and U+202E, and also U+FFFC. U+2800 is a space. Characters that override the direction of text aren't shown.
- Within a race, a name that would read like another traveler's, bots included, or like "you", is followed by its cloak's color wherever that race shows it, as in "Sam (red)". So is one that reads like another's with its color, "(bot)" or "(you)" added. Case, extra spaces and invisible characters are ignored in comparing, and other names stay plain. Someone who spoke and then left has no cloak, so in the talk such a name is followed by "(left)".
- The story marks each name with the color of its cloak, and names in a list keep their order, whichever way each runs.

### The talk
- A remark has up to 200 characters, and can't be blank. One that's refused stays in its field. So does one that I'm typing as a race or a leg starts, and the field keeps the focus.
- The speaker's name comes first, on the left, and then the remark in one piece. A remark runs from right to left only if all of its letters do.

### What stays in sight
- In a window of 375 by 553 or more, whose turn it is, the clock, my pack and all my move buttons are in sight without scrolling, whatever notices are showing. In one column, as on a phone, they stay in sight while the board and the talk scroll past them, and I can scroll to any notice that they cover. A camp's clock and my choice of loot stay there in the same way. Under 480 pixels high, as on a phone on its side, they scroll with the page.
- Every traveler's initial can be read on the board, however many share a space.
