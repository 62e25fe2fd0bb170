# The Chest Follows You

A race home from a dungeon, for two to six players. Everyone packs their loot in secret, a hungry chest chases whoever has the most, and you can slow down to slip a coin into a friend's pack. Whoever brings the most coins home wins.

A host sets the road and sends a link. Play live or at a turn a day, without waiting on those who plainly have nothing to decide. Fill seats with bots, bluff in the chat, and afterward replay the race with every pack open. Or go on an expedition of two to six legs, where one hoard has to last for them all and the highest total wins. [NOTES.md](NOTES.md) has the exact rules, including those on which the spec is silent.

    stet run --watch    # serves it at http://127.0.0.1:8081, and prints the mail with your code to join
    stet test           # runs the tests, some in Chromium. Both of these need Node 22.15 or later
    stet prove          # proves the claims

A built server starts with no settings, but nobody can join until it can send mail. `SMTP=log` prints the mail instead. Admins give roles, and can demote or disable each other. Staff can invite members and disable them.

## Limits
- One person can use two accounts. They can then see two packs, or come back under the other after they've been removed.
- Finished races are kept for good, in memory. We measured about 6 KB for the smallest, and 120 KB for six people on the longest road with a full talk. An expedition keeps every leg, and the largest took about 900 KB.
- A turn with an empty pack still waits if someone is nearby and another person can't tell that it's empty, since playing it would tell them.
- Names that read alike are told apart by their cloaks' colors, but look-alike letters aren't detected, such as a Cyrillic "а" in place of a Latin "a".

## What's proved
- **Moves** (src/road.stet). A move is accepted exactly when the rules allow it. A walk is two spaces or ends at home. A plant is one space, and takes one coin from the giver's pack to the receiver's. No coin is made or lost, no pack goes below zero, and a pack that's home never changes.
- **The chest** (src/road.stet, src/race.stet). It moves after each round and at no other time, up to three spaces toward the richest traveler on the road, with ties going to the one farthest from home. It empties their pack exactly when it reaches them, and nobody else's.
- **The start** (src/race.stet). Everyone is at the gate with their own loot, the chest is behind them, and the first seat moves. How far behind it starts is only tested.
- **Turns** (src/race.stet) go round in order, skipping those who are home, until everyone is. A turn is accepted exactly when its move is fair, and the round goes up by one each time that the chest bounds. The history says truly who moved, who got a coin, and who was bitten and for how much.
- **Saved races** (src/state.stet, src/rules.stet). These hold for every call and timer, including any that's added later.
  - None can choose another's loot, unless it's the timer at a camp that they haven't packed for in time. None can seat another person, change the road, the pace or the legs, change who is in the party after the start, rewrite a race's history or speak in another's name. Only the host can start a race, add bots, remove others or call it off.
  - Whoever the host removes is barred from that race, and never has a seat in it again. Only its host can bar anyone.
  - None can unpack someone who is still waiting to start, or change a remark. A remark only goes with its race, or if 100 are left. That it's the oldest which goes is only tested.
  - A race starts with two to six travelers, or at least three for an expedition, on the road that it was opened with, and each person carries the loot that they packed.
  - After that, each change to the race or leg is one fair move and the chest's bound if that ends the round. The move is the caller's own, or else the timer's once the turn is due. For a person, the timer only walks.
  - A person's turn is due one turn's time after it begins, unless it plays itself. Then it's due within four seconds, as a bot's is. A turn on which its player could plant never plays itself. A waiting turn's deadline never moves, and it never starts or stops playing itself. That each pace lasts as long as its label says is only tested.
  - The recorded turn and hauls are the race's own.
- **Turns that play themselves** (src/soundness.stet, src/progress.stet). A person's turn does whenever nobody is nearby. In a race of fair moves, where nobody packed more than was allowed, no pack holds more than the most that's worked out for it. That an empty pack does play itself after a bite, or in the other cases in NOTES.md, is only tested.
- **Expeditions** (src/state.stet, src/rules.stet, src/game.stet, src/accounts.stet). These also hold for every call and timer.
  - A hoard is 7 coins a leg, less its owner's loot on the finished legs, and a total is their hauls on those legs. Both change only as a leg ends, and then by just what that traveler packed and brought home. Every hoard, a bot's included, always has 3 coins for each leg to come.
  - The party camps after each leg but the last, and then the result on record is the totals. A camp is due after one turn's time or 2 minutes, whichever is longer, and that deadline never moves.
  - The next leg starts at the gate, and only once everyone has packed or the camp is due. Whoever packed carries that loot. The lowest total moves first, and equal totals keep their order. That the others' loot is drawn at random, and who is told so, is only tested.
  - A finished leg is kept as it was.
- **Requests** (src/lobby.stet, src/turns.stet, src/progress.stet). Packing, starting and moving are accepted exactly when they're allowed, which takes the right leg and, for loot, an amount that the hoard can spare. At camp, a packing starts the leg exactly when nobody else is still to pack. The loot or the move that's saved is the one that was asked for, and a new race is saved with the terms that it was given. When a timer finds a turn overdue it plays it, and when it finds a camp overdue it starts the leg. That the timers run on time is only tested.
- **What each person sees** (src/games.stet, src/talk.stet, src/honesty.stet). A race's players, and nobody else, can read its talk or open it once it has started. Someone who is barred can't open it before that either. Each is sent their own seat's view, and a bot gets that of its seat. A view truly shows every step, the viewer's own pack, and the plants that they could make with a coin in it. Once the race is over, it shows every pack. Until then, the suspects after a bound are just those on the road whom the chest was heading for and hasn't come to, and they include the one that it's following. Afterward, it names that one alone. An expedition's players, and nobody else, are sent each seat's true hoard and total, and can fetch its earlier legs. The hauls leg by leg, the camp's details and the names in a replay are only tested.
- **Names** (src/naming.stet). No two of a race's travelers wear one color, or are listed under exactly the same name. It's only tested that case and spaces are ignored, that other names stay plain, and that the talk and the rest of the page use those names.
- **Secrets** (src/secrecy.stet, src/privacy.stet). What the server sends someone for a race, an earlier leg, its talk, their list of races or their record is the same whatever the others packed or carry, whichever other player they planted on, however much the chest took from them and whatever the bots' seed is. That holds at camp, and until the race or the leg is over, as long as the pieces moved alike and the same people were bitten. It covers refusals, including that of a move, and hosts and admins too. It's only tested that no other reply tells a secret. Nothing checks how long a reply takes. The compiler limits which functions can open the saved loot and races, and the two that return what they find can only be asked on behalf of the person who is signed in.
- **Secrets in what's saved** (src/discretion.stet). Outside the race's private row, a move or a timer saves only whose turn it is, until when and whether it plays itself, or the result of a race or a leg that's over. A start also draws the turn order, from the seed alone, and puts the packed loot away. A later leg's start does that too, but takes its order from the totals, notes who hadn't packed, and keeps the leg that has ended. Any other packing saves only its own private row. Until the race is over, those three are the same in any two fairly played races that look alike to one of its people, whatever is in the others' packs. Anyone else who asks for the race gets the same refusal whatever they are. It's only tested that a race is in nobody's list but its players'. It's only tested that neither a bot's loot nor one that's drawn depends on what a person packed, and that no other write copies a secret.
- **Bots** (src/bot.stet, src/referee.stet) only choose moves that the rules allow. A bot's move is the one that it chose, from its own view, the limits that the hoards set and the seed. That its guesses keep to those limits is only tested.
- **Winning** (share/rulebook.stet). A haul or a total wins exactly when it has a coin and none is larger. Naming the winners on the screen is only tested.

The proofs are about calls that return, so they don't rule out a panic, which fails one request and saves nothing. One in the timer would hold up that race for as long as it kept happening. They trust Stet's store and sign-in. The saved rules are about changes, so rows that another build saved aren't checked again.

## What's checked at run time
That only staff can set someone else's name is checked on every change, and isn't proved. The proved rules about saved races are checked then too. Before each move the referee checks that the turn on record is the race's own, and before each start that there's no such race yet. Before each later leg it checks that there's a party, and that the last leg is over and hasn't been put away already. At any start it checks that each hoard allows some loot, and still allows what was packed. Before an empty pack's turn is set to play itself, it checks that the pack really is empty. The proofs rest on those checks, which panic if they fail. The limits on loot, roads, legs, names and remarks are checked as a request is read.

## What's only tested
Everything on the page, including the story's words and the table of results. Also how well the bots play, the draw for the turn order, that opening, joining, leaving and removing work, rematches, records and accounts. The tests include lost replies, stale screens, people acting at once, strangers and crashes. src/access.tests plays scenes twice with a different loot, pack, plant or bite, including at a camp and on the leg after it, and compares what every route then sends to the other players.

src/phone.tests measures the page in Chromium, to check that a turn or a camp stays in sight on a phone, that the standings fit, and that nothing covers an initial. It has no on-screen keyboard. That long names fit on the other cards is tested only by `stet test src/games.tests --browser`.

## Finding your way
- share/rulebook.stet has the numbers. In src/, road, race and sight are the game itself, and know nothing of the server. Nor does src/deduction.stet, which works out which turns may play themselves. src/game.stet has an expedition's hoards, totals and order.
- src/state.stet and src/rules.stet say what's saved and how it may change, and src/access.stet says who may see and do what. Only src/referee.stet changes a saved race.
- src/accounts.stet, src/honesty.stet, src/secrecy.stet, src/soundness.stet, src/privacy.stet, src/discretion.stet and src/progress.stet are proofs, and never run.
- site/ is the page, which starts in site/src/app.stet.

The page uses Stet's look, data tables, dialogs, toasts, icons, avatar and relative times. It leaves out extra/zoomable, since the board rearranges itself to fit the screen, and tabs, menus, tooltips and shortcuts, since a turn has few enough choices to show them all as labeled buttons. An expedition's legs are chosen with the look's segmented buttons and not with tabs, since the board and the story that they change share a layout with the turn and the talk, and aren't one panel.

## Putting it online
Stet's pages are experimental, and `stet doc KNOWN.pages` lists their known bugs.

Run `stet accept` whenever the saved types change, and commit saved/. For a hosting service, run `stet release --verify --target x86_64-linux-gnu` and then `stet deploy docker`, which adds a Dockerfile and out/backup. Ship everything in out/, and give it these settings. `stet doc DEPLOY BACKUPS` has the rest.
- HOST=0.0.0.0 serves other machines, and PORT is 8080 by default. HOSTS lists the names that people call it by, separated by commas, such as notes.example.com or a router's nas.lan or nas.fritz.box. The server refuses any other, apart from an address or a local name such as localhost.
- STET_BEHIND_PROXY=https says that a proxy in front of it handles TLS. With no proxy, as on a local network, set it to `none`. Passwords and cookies then travel unencrypted.
- DATA is the folder that it saves in, which has to be on a disk that lasts. After the first start, set DATA_THERE=1, so that it won't start empty if that disk is missing. Back it up with `out/backup --from FOLDER --to NEW_FOLDER`, and never with cp.
- ADMIN_EMAIL and ADMIN_PASSWORD add an admin. Use an address that's yours, since its mail can reset the password. If no admin can sign in, a new address adds another.
- SMTP is the mail relay's HOST:PORT, and SMTP_LOGIN is user:password@HOST if it needs a login. MAIL_FROM is the sender's address, and SITE_URL is where a mail's links lead.
