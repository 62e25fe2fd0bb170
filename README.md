# The Chest Follows You

A race home from a dungeon, for two to six players. Everyone packs their loot in secret, a hungry chest chases whoever has the most, and you can slow down to slip a coin into a friend's pack. Whoever brings the most coins home wins.

A host sets the road and sends a link. Play live or at a turn a day, without waiting on those who plainly have nothing to decide. Fill seats with bots, bluff in the chat, and afterward replay the race with every pack open. Or go on an expedition of two to six legs, where one hoard has to last for them all and the highest total wins. [NOTES.md](NOTES.md) has the exact rules, including those on which the spec is silent.

    stet run --watch    # serves it at http://127.0.0.1:8081, and prints the mail with your code to join
    stet test           # runs the tests, some in Chromium. Both of these need Node 22.15 or later
    stet prove          # proves the claims

A built server starts with no settings, but nobody can join until it can send mail. `SMTP=log` prints the mail instead. Admins give roles, and can demote or disable each other. Staff can invite members and disable them.

## Limits
- One person can use two accounts. They can then see two packs, or come back under the other after they've been removed.
- Finished races are kept for good, in memory. We measured about 6 KB for the smallest, and 120 KB for six people on the longest road with a full talk. An expedition keeps every leg, and the largest took about 900 KB.
- With someone nearby, a turn with an empty pack waits unless the sums in NOTES.md show that it's empty, since playing it could give a secret away. So it sometimes waits although everyone could tell.
- A rematch whose host is absent can't be started or called off, and is the only one that its race offers. The others have to open a new race.
- One player can flood the talk, and push everyone else's remarks out of the latest 100.
- A player can be named "The chest", and their win then reads as if nobody had won.
- Names that read alike are told apart by their cloaks' colors, but look-alike letters aren't detected, such as a Cyrillic "а" in place of a Latin "a". A character that a font draws blank may go undetected too, unless NOTES.md counts it as invisible or a space.
- A whole turn is in sight in a window of 375 by 553 or more. A smaller one may have to be scrolled.
- With the very longest names, such as six of 24 Ws, the turn still fits in that window, but covers the page's notices until you scroll, and leaves only a strip for the board. Names in wider characters than that, or enlarged text, may push a button out of sight.

## What's proved
These are about the server and what it sends. How the page shows any of it is only tested, apart from one step in working out the clock.

- **Moves** (src/road.stet). A move is accepted exactly when the rules allow it. A walk is two spaces or ends at home. A plant is one space, and takes one coin from the giver's pack to the receiver's. No coin is made or lost, no pack goes below zero, and a pack that's home never changes.
- **The chest** (src/road.stet, src/race.stet). It moves after each round and at no other time, up to three spaces toward the richest traveler on the road, with ties going to the one farthest from home. It empties their pack exactly when it reaches them, and nobody else's.
- **The start** (src/race.stet). Everyone is at the gate with their own loot, the chest is behind them, and the first seat moves. How far behind it starts is only tested.
- **Turns** (src/race.stet) go round in order, skipping those who are home, until everyone is. The round goes up by one each time that the chest bounds. The history says truly who moved, who got a coin, and who was bitten and for how much.
- **Saved races** (src/state.stet, src/rules.stet). These hold for every call and timer, including any that's added later.
  - Only the host can start a race, add bots, remove others or call it off. Nobody is put in a race by someone else.
  - The road, the pace and the number of legs never change. Nobody joins or leaves after the start, and a race's history is never rewritten.
  - Whoever the host removes is barred from that race, and never has a seat in it again. Only its host can bar anyone.
  - Only I choose my loot, unless a camp's clock runs out before I've packed. It stays packed while I'm waiting to start.
  - Nobody can speak in another's name or change a remark. A remark is only deleted with its race, or when 100 others remain. That it's the oldest which goes is only tested.
  - A race starts with two to six travelers, or at least three for an expedition, on the road that it was opened with, and each person carries the loot that they packed.
  - After that, each change to the race or leg is one legal move, and the chest's bound if that ends the round. Only I can take my turn until it's due. Then the timer may, and it only walks for a person.
  - A person's turn has the whole of the host's time, unless it plays itself. Then it's due within four seconds, as a bot's is. That each pace lasts as long as its label says is only tested.
  - A turn on which I could plant never plays itself. Once a turn has begun, its deadline never moves, and it never starts or stops playing itself.
  - The turn and the hauls on record are those of the race as it was played.
- **Turns that play themselves** (src/soundness.stet, src/progress.stet). My turn plays itself whenever nobody is nearby. The server never concludes that a pack is empty while it has a coin, given legal moves and loot. That an empty pack's turn does play itself in the cases in NOTES.md is only tested.
- **Expeditions** (src/state.stet, src/rules.stet, src/game.stet, src/hoards.stet). These also hold for every call and timer.
  - A hoard is 7 coins a leg, less its owner's loot on the finished legs, and a total is their hauls on those legs. Both change only as a leg ends, and then by just what that traveler packed and brought home. Every hoard, a bot's included, always has 3 coins for each leg to come.
  - The party camps after each leg but the last. After the last, the totals are the result. A camp is due after one turn's time or 2 minutes, whichever is longer, and that deadline never moves.
  - The next leg starts at the gate, either by a player's call when all the others have packed, or by the timer when the camp is due. Those who had packed carry that loot. The loot of the player who starts it is covered under Requests. That a missing loot is drawn at random, and who is told so, is only tested.
  - The lowest total moves first, and equal totals keep their order.
  - A finished leg is kept as it was.
- **Requests** (src/lobby.stet, src/turns.stet, src/progress.stet).
  - Packing, starting and moving are accepted exactly when they're allowed. A move or a packing has to name the present leg, and loot has to be an amount that the hoard can spare.
  - The loot or the move that's saved is the one that was asked for, and a new race is saved with the terms that it was given.
  - At camp, a packing starts the leg exactly when nobody else is still to pack, and its player carries that loot.
  - A timer plays any turn that it finds overdue, and starts the leg at any such camp. That the timers run on time is only tested.
- **What each person sees** (src/games.stet, src/talk.stet, src/honesty.stet).
  - A race's players can open it. Anyone else can only see its invitation, until it starts or they're barred.
  - A request for a race's talk, or for an earlier leg, is answered for its players and nobody else. What those replies hold is only tested, including that a talk has no other race's remarks and that a replay is of the right leg.
  - The races that are looked up for my list and my record are exactly those in which I have a seat. What's made of them is only tested.
  - Each player is sent the present race or leg as seen from their own seat. That truly shows every step, their own pack and, while they have a coin, whom they could plant on. Once it's over, it shows every pack.
  - When the chest falls short, the suspects are just those on the road who are farther along in the direction that it took. The one that it's following is always among them, and is named once the race is over.
  - An expedition's players, and nobody else, are sent each traveler's true hoard and total.
  - The rest of what's sent is only tested to be right, such as the deadline, whether the turn plays itself, the hauls leg by leg and the camp's details.
- **Names** (src/naming.stet, src/account.stet, share/name_rules.stet). No two of a race's travelers wear one color, or are listed under exactly the same text. Whatever was saved, each is listed under a name with a character that's neither invisible nor a space, and so has an initial. It's only tested that the initial is the first such character, that case, spaces and invisible characters are ignored in comparing, that other names stay plain, and that the talk uses those names.
- **The clock** (site/src/server_clock.stet). When a reply corrects the page's estimate of the server's time, the estimate is late by at most that reply's round trip, and isn't early unless it already was. Measuring the round trip, asking often enough and counting down are only tested.
- **Secrets** (src/secrecy.stet, src/privacy.stet, src/discretion.stet). Until a race or a leg is over, I'm not told what the others packed or carry, which other player they planted on, how much the chest took from them, or the seed of the bots' choices. That means that changing any of those changes nothing that I'm sent, as long as the pieces move alike and the same people are bitten. It holds in the lobby and at camp too, and for hosts and admins.
  - It covers the replies for a race, an earlier leg, the talk, my list of races and my record, as well as their refusals and that of a move.
  - In a race of legal moves, it covers whose turn it is, its deadline and whether it plays itself. For someone with no seat in a race that has started, none of those replies or refusals depends on its turn's or camp's deadline, on whose turn it is, or on whether the turn plays itself.
  - Packing, starting, moving and the timers copy no secret to where others could read it. The first turn order comes from the seed alone.
  - The compiler limits which functions can open the saved loot and races. The two that return what they find can only be asked on behalf of the person who is signed in.
  - It's only tested that no other reply or write gives a secret away, and that neither a bot's loot nor a drawn one depends on what a person packed. Nothing checks how long a reply takes.
- **Bots** (src/bot.stet, src/referee.stet) only choose legal moves, and the move that's played is the one that was chosen. A bot is given only its own seat's view, the limits that the hoards set and its random numbers. That its guesses keep to those limits is only tested.
- **Winning** (share/rulebook.stet). A haul or a total wins exactly when it has a coin and none is larger. Applying that to name the winners, and to count the wins in a record, is only tested.

The proofs are about calls that return, so they don't rule out a panic, which fails one request and saves nothing. One in the timer would hold up that race for as long as it kept happening. They trust Stet's store and sign-in. The saved rules are about changes, so rows that another build saved aren't checked again.

## What's checked at run time
That only staff can set someone else's name is checked on every change, and isn't proved. The proved rules about saved races are checked then too. Before each move the referee checks that the turn on record is the race's own, and before each start that there's no such race yet. Before each later leg it checks that there's a party, and that the last leg is over and hasn't been put away already. At any start it checks that each hoard allows some loot, and still allows what was packed. Before an empty pack's turn is set to play itself, it checks that the pack really is empty. The proofs rest on those checks, which panic if they fail. The limits on loot, roads, legs, names and remarks are checked as a request is read.

## What's only tested
Everything on the page, including the story's words and the table of results. Also how well the bots play, the draw for the turn order, that opening, joining, leaving and removing work, rematches, records and accounts. The tests include lost replies, stale screens, people acting at once, strangers and crashes. src/access.tests plays scenes twice with a different loot, pack, plant or bite, including at a camp and on the leg after it, and compares what every route then sends to the other players.

src/clock.tests reads the clock through late calls, outages, and a device that's set wrong or has slept. src/talk.tests checks in Chromium that a speaker's name comes first in any script.

src/phone.tests measures the page in Chromium, to check that a turn or a camp stays in sight on a phone, that a turn does in windows from 375 by 553 upward with every notice showing, that the standings fit, and that nothing covers an initial. It has no on-screen keyboard. That long names fit on the other cards is tested only by `stet test src/naming.tests --browser`.

## Finding your way
- share/rulebook.stet has the numbers, and share/name_rules.stet has the rules on a single name. In src/, road, race and sight are the game itself, and know nothing of the server. Nor does src/deduction.stet, which works out which turns may play themselves. src/game.stet has an expedition's hoards, totals and order.
- src/state.stet and src/rules.stet say what's saved and how it may change, and src/access.stet says who may see and do what. Only src/referee.stet changes a saved race.
- src/hoards.stet, src/honesty.stet, src/secrecy.stet, src/soundness.stet, src/privacy.stet, src/discretion.stet and src/progress.stet are proofs, and never run.
- site/ is the page, which starts in site/src/app.stet.

The page uses Stet's look, data tables, dialogs, toasts, icons, avatar and relative times. It leaves out extra/zoomable, since the board rearranges itself to fit the screen, and tabs, menus, tooltips and shortcuts, since a turn has few enough choices to show them all as labeled buttons. An expedition's legs are chosen with the look's segmented buttons and not with tabs, since the board and the story that they change share a layout with the turn and the talk, and aren't one panel.

## Putting it online
Stet's pages are experimental, and `stet doc KNOWN.pages` lists their known bugs.

Run `stet accept` whenever the saved types change, and commit saved/. For a hosting service, run `stet release --verify --target x86_64-linux-gnu` and then `stet deploy docker`, which adds a Dockerfile and out/backup. Ship everything in out/, and give it these settings. `stet doc DEPLOY BACKUPS` has the rest.
- HOST=0.0.0.0 serves other machines, and PORT is 8080 by default. HOSTS lists the names that people call it by, separated by commas, such as notes.example.com or a router's nas.lan or nas.fritz.box. The server refuses any other, apart from an address or a local name such as localhost.
- STET_BEHIND_PROXY=https says that a proxy in front of it handles TLS. With no proxy, as on a local network, set it to `none`. Passwords and cookies then travel unencrypted.
- DATA is the folder that it saves in, which has to be on a disk that lasts. After the first start, set DATA_THERE=1, so that it won't start empty if that disk is missing. Back it up with `out/backup --from FOLDER --to NEW_FOLDER`, and never with cp.
- ADMIN_EMAIL and ADMIN_PASSWORD add an admin. Use an address that's yours, since its mail can reset the password. If no admin can sign in, a new address adds another.
- SMTP is the mail relay's HOST:PORT, and SMTP_LOGIN is user:password@HOST if it needs a login. MAIL_FROM is the sender's address, and SITE_URL is where a mail's links lead.
