# Notes

## Open questions
None.

## Rules that must always hold

### Who may see and do what
- A visitor can read how to play, create an account, reset their password and sign in, and nothing else.
- Anyone who is signed in can open a race, and is its host. Only the host can add bots, remove someone, call the race off or start it.
- Anyone who has a race's code can see who is going, on what road and for how many legs, and can join until it starts, unless its host has removed them. They see nothing else of it unless they join.
- Once the host has removed me from a race, I never have a seat in it again, and see nothing more of it. Only its host can bar me.
- Nobody is put in a race by someone else, and nobody has two seats in one.
- Only a race's players can read its talk or add to it, and only in their own name. A remark is never changed, and only goes when the talk is full or the race is called off.
- Staff and admins look after accounts. They see no more of a race than anyone else, and nor does its host.

### Secrets
- Only I choose my loot, unless the camp's clock has run out, and it stays packed for as long as I'm waiting to start.
- Until the race or the leg is over, I see no pack's total but my own, even after its owner is home.
- Until then, only the giver and the receiver are told who got a planted coin, and only the victim is told how much the chest ate.
- Until then, nobody is told more about whom the chest is following than they could work out from where it goes and whom it bites.
- Until then, nothing that I'm sent, deadlines included, tells me more of another's loot or pack than the finished legs, the moves and the bites do.
- A bot knows only what a person in its seat would.

### The race
- The road, the time for a turn and the number of legs never change once a race is opened. Nobody joins or leaves once it has started.
- No two travelers in a race wear the same color, or are shown under the same name.
- Every traveler has a name and an initial that I can see.
- I set off from the gate, on the host's road, with the loot that I last packed, or that was drawn for me at camp.
- A turn on which I could plant never plays itself. I get the whole of the host's time for each turn that doesn't, and no turn's deadline ever moves.
- A turn's or a camp's clock never shows over a second more than I have. On a good connection it's right to a second, within ten seconds of the connection recovering or of my device's clock being changed.
- Only I take my turn, unless it plays itself or my time has run out, and then it's one ordinary walk. A turn is never taken twice, and what has happened is never rewritten.
- On my turn I walk two spaces, or walk one and plant one of my coins on someone nearby.
- A planted coin leaves one pack as it enters the other. Every coin is in a pack or in the chest, and no pack holds less than nothing.
- After each round the chest bounds three spaces toward the richest traveler still on the road, choosing the one farthest from home in a tie.
- If it reaches them it stops there and empties their pack. It never touches anyone else's.
- Once I'm home, my coins never change.
- Whoever brings the most coins home wins.

### Expeditions
Each leg is a race, so the rules above hold within it. Those on who may see and do what hold for the expedition as a whole.
- My hoard is 7 coins for each leg, less my loot on the finished legs, and always has at least 3 for each leg to come. That goes for bots too.
- My total is exactly my hauls on the finished legs. Hoards and totals change only when a leg ends.
- After the first leg the lowest total moves first, and equal totals keep their order from the leg before.
- A camp lasts one turn's time, but at least 2 minutes, and its deadline never moves. The next leg starts when everyone has packed or that time is up, and no sooner.
- A move or a packing that was meant for one leg is refused in another.
- The highest total wins.

## Other rules that a player would notice
- When the last traveler is home, that race's players see what everyone brought, and can replay it with every pack open.
- Everyone sets off together from the dungeon's gate. The chest starts just far enough back to catch half of the party, rounded down, if they all only walk.
- If the richest are tied and on the same space too, the chest follows the one who is later in the turn order.
- Equal best hauls share the win. If no coin gets home, nobody wins.
- A race has 2 to 6 travelers, and a road of 7 to 25 spaces. The length is odd, so that everyone can plant once and still get home in the same round.
- Loot is 3 to 12 coins, and can be changed until the race starts. It can't start until everyone has packed.
- The turn order is drawn at random when the race starts.
- "Nearby" is within two spaces of where my one step lands, and still on the road. I may plant as I step home.
- Wherever the page says that I have a step to spare, it warns that planting leaves me a space behind, whatever is in the packs. On the last space it says neither, since either move gets me home.
- A walk that would pass home ends there.
- The chest goes backward as readily as forward, and chases someone even when every pack on the road is empty.
- The host allows 30 seconds, 2 minutes or a day for a turn. When that runs out, the traveler walks two spaces. After an outage, only the turn or the camp that was waiting is lost.
- On a slow connection the clock may show too little. It isn't shown until the page has once heard the server's time, and it doesn't wait over nine seconds for each try.
- When a turn waits for me, the race's tab says "Your turn!" in its title, even if it has been hidden since before the start. A browser may delay that by a minute, and a phone may stop it.
- In a window of 375 by 553 or more, whose turn it is, the clock, my pack and all my move buttons are in sight without scrolling, whatever notices are showing. In one column, as on a phone, they stay in sight while the board and the talk scroll past them, and I can scroll to any notice that they cover. Smaller windows may have to be scrolled, and under 480 pixels high, as on a phone on its side, the turn scrolls with the page.
- Every traveler's initial can be read on the board, however many share a space.
- The board shows one move a second, and skips ahead if it's over four behind. My own turn is offered at once, even while the board is catching up.
- A bot waits up to four seconds before it moves, so that people can follow what happens.
- The host can't leave a race, but can call it off until it starts.
- The host confirms before removing a person, though not a bot. That person is told "The host has removed you from this race." by its link, its code, or the button for it if it's a rematch. Their remarks stay, and other races are unaffected.
- Whoever leaves by choice may come back, and has to pack again. If they leave while the host is still confirming, they haven't been removed.
- One person can host 20 unfinished races at a time.
- In the talk, the speaker's name comes first, on the left, and then the remark in one piece. A remark runs from right to left only if all of its letters do. Names in a list keep their order too.
- A race keeps its latest 100 remarks. One that I'm typing as it starts stays in its field, which keeps the focus.
- My record counts every race that I've finished, with or without bots, and lists the latest 50.
- Any player of a finished race can host its rematch, which has as many bots. The others choose whether to join. While one is gathering, asking for another joins it instead.
- A rematch's seats go to whoever comes first. Its host can remove someone to make room.
- One person may use two accounts, and finished races are kept for good.
- A name has up to 24 characters, and two people may have the same one. The story marks each name with the color of its cloak. Characters that override the direction of text aren't shown.
- Invisible characters are those that Unicode says may be ignored, such as U+200B and U+202E, and also U+FFFC. U+2800 is a space. A name's initial is its first character that's neither invisible nor a space. A name with none is refused, and one that's already saved is shown as "Traveler".
- Within a race, a name that would read like another traveler's, bots included, or like "you", is followed by its cloak's color wherever that race shows it, as in "Sam (red)". Case, extra spaces and invisible characters are ignored in comparing. A name that reads like another's with its color, "(bot)" or "(you)" added gets a color too. Other names stay plain.
- Someone who spoke and then left has no cloak, so in the talk such a name is followed by "(left)".

### Turns that play themselves
- My turn plays itself if nobody is nearby, or if the sums below show that my pack is empty. It's a walk, after a bot's pause, whether or not anyone has the page open. Everyone sees that, and secrecy comes first, so any other turn with an empty pack waits, even if everyone could tell by other means.
- The sums show it when the most that I could be carrying is nothing. That starts at the most that I was allowed to pack, falls by one when I plant, and is nothing once I'm bitten. It rises by one with each plant that went to me, or that could have and may have left a person in doubt. Any person other than me and the giver counts as in doubt if the coin could also have gone to someone who is neither them nor me. That includes the coin's receiver, though they know where it went. When someone else is bitten, I can't have had more than they did, or as much if the chest would have chosen me in a tie. Nothing subtler is worked out, such as that two packs can't both have got one coin, or what the chest's heading implies when it bites nobody.
- Bots aren't shown deadlines, so nothing is kept from them here. If I'm the only person, every turn on which I can't plant plays itself.
- Meanwhile my card says that I'm walking on and why, in place of the button. If both reasons apply, it gives the empty pack. Nobody is shown a clock, and neither my tab's title nor my list of races says that it's my turn.
- A walk that I send during the pause is accepted, and is that turn's one walk. The story and the replay tell it as any other.
- Whether a turn plays itself is settled as it begins, so one that an earlier version left waiting keeps its deadline, its clock and its button.

### On an expedition
- The host chooses a single race, which is the default, or an expedition of 2 to 6 legs, and the invitation says which. Choosing an expedition sets the form's road to 7, unless the host has already set one.
- An expedition needs three travelers, bots included. It keeps one link, talk, party and set of cloaks, and once started it can't be left or called off.
- A leg's loot is 3 to 12 coins, and leaves at least 3 in my hoard for each later leg. Only those amounts are offered or accepted. Nothing goes back into a hoard, and what's left at the end counts for nothing.
- When a leg ends its packs open, and unless it was the last, the party camps. I see who has packed and the coming order, and can change my loot until the leg starts. Whoever packs last starts it, so they can't change theirs.
- I have to pack even if only one amount is allowed. Until I have, my tab's title and my list of races say "Time to pack!" Before the first leg there's no clock, and the list says "Pack your loot".
- If I haven't packed when the camp's clock runs out, my loot is drawn, and each allowed amount is as likely. Only I am told how much, and the notice stays until the next leg starts.
- Bots pack at once, and allow for the others' hoards when they guess at their loot. A bot plays to win the leg, whatever the totals are.
- Its players always see which leg it is, and each traveler's hoard, haul on each finished leg and total. A hoard as shown still includes the present leg's loot.
- I can replay any finished leg with its packs open. My turn or the camp stays on the screen meanwhile, and the replay keeps its place, playing or paused, until I leave it. When a leg starts, I go to it only if I'm on the leg that has just ended, and haven't begun its replay or that stands at its end.
- On a phone, the camp's clock and my choice of loot stay in sight as a turn does.
- Equal best totals share the win, and nobody wins with nothing. A leg has no winner of its own.
- My record counts an expedition as one race, once it's over, with my total as its coins. It's one of a host's 20 unfinished races.
- "Race again" comes only after the last leg, suggests as many legs, and begins with full hoards and no score.
