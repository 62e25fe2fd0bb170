# The Chest Follows You

This is a bluffing game for two to six friends, who play it in their browsers. You race home from a dungeon, each with a secret amount of loot, while a hungry chest chases whoever is carrying the most. You can slow down to slip a coin into a friend's pack, so that the chest goes after them instead. Whoever brings the most coins home wins.

You can play live or at a turn a day, fill empty seats with bots, and replay the race afterward with every pack open. You can also go on an expedition of two to six legs, where one hoard of coins has to last for them all. The page's "How to play" teaches the game, [SPEC.md](SPEC.md) is the brief, and [NOTES.md](NOTES.md) has the exact rules.

## Your first race
You need Stet, and Node 22.15 or later.

1. Start the server from this folder, and leave it running. The first build can take a few minutes.

       stet run --watch

2. When it prints "Open http://127.0.0.1:8081", open that address and press **Create an account**. Enter the email `ann@example.com`, the name `Ann` and the password `a-long-password`, and press **Join**.
3. No mail is sent, so the server prints your code instead. Yours will differ from this one. Enter it as the **Code**, and press **Join** again.

       mail: not sent, to "ann@example.com": "Your code to join"
       mail:   mseu-t49n-a6hj

4. Under "Host a race", leave the choices as they are and press **Open the race**.
5. Press **Add a bot** three times. To play with friends, you would send them this page's link instead.
6. Press the coin marked **7** to pack seven coins, and then press **Start the race**.
7. On each of your turns, press **Walk two spaces**, or press a nearby traveler's name to walk one and plant a coin on them. Watch where the chest goes after each round, since that's your best clue to who is richest.

When everyone is home, the page shows who won and where the coins went.

## Limits
- In a race of two, one plant in round 1 usually leaves the rival with nothing.
- One person can use two accounts. They can then see two packs, or come back under the other after they've been removed.
- Finished races are kept for good, in memory. We measured about 6 KB for the smallest, and 120 KB for six people on the longest road with a full talk. An expedition keeps every leg, and the largest took about 900 KB.
- With someone nearby, a turn with an empty pack waits unless the sums in NOTES.md show that it's empty, since playing it could give a secret away. So it sometimes waits although everyone could tell.
- A rematch whose host is absent can't be started or called off, and is the only one that its race offers. The others have to open a new race.
- A race keeps only its latest 100 remarks, so one player can flood the talk and push out everyone else's.
- A player can be named "The chest", and their win then reads as if nobody had won.
- Names that read alike are told apart by their cloaks' colors, but look-alike letters aren't detected, such as a Cyrillic "а" in place of a Latin "a". A character that a font draws blank may go undetected too, unless NOTES.md counts it as invisible or a space.
- A whole turn is in sight in a window of 375 by 553 or more. A smaller one may have to be scrolled.
- With the very longest names, such as six of 24 Ws, the turn still fits in that window, but covers the page's notices until you scroll, and leaves only a strip for the board. Names in wider characters than that, or enlarged text, may push a button out of sight.

## What's proved
`stet prove` proves these for every input, and `stet prove --list-claims` gives their exact terms. They're about the server and what it sends.

- **Moves and the chest.** A move is accepted exactly when the rules allow it, and the move that's saved is the one that was asked for. No coin is made or lost, and a pack that's home never changes. After each round the chest bounds toward the richest traveler on the road, and empties only the pack that it's following. Bots only choose legal moves.
- **Who may change a race.** Only the host can start it, add bots, remove others or call it off, and someone who is removed never has a seat in it again. Only I choose my loot, unless a camp's clock runs out first. Only I take my turn, until it's due, and nobody can speak in my name. A race's terms never change, nor does its party after the start, and its history is never rewritten.
- **Deadlines.** A camp gets its whole time, as does a person's turn unless it plays itself, and no deadline moves. A turn plays itself whenever nobody is nearby, and never if its player could plant.
- **Expeditions.** Hoards and totals change only as a leg ends, by just what each traveler packed and brought home. A hoard always has enough for the legs to come, and after the first leg the lowest total moves first.
- **What I'm sent.** A request for a race's board, talk or earlier legs is answered only for its players. I'm sent the true moves of the present race or leg, my own pack, and an expedition's true hoards and totals.
- **Secrets.** Until a race or a leg is over, the replies for a race, an earlier leg, the talk, my list of races and my record don't give away what the others packed or carry, which other player they planted on, or how much the chest took from them. Changing those changes none of the replies, as long as the pieces move alike and the same people are bitten.
- **Names.** No two of a race's travelers wear one color or are listed under exactly the same text, and each name has a character that's neither invisible nor a space.

The proofs trust Stet's store and sign-in, and don't cover rows that another build saved. They also don't rule out a panic, which fails one request and saves nothing, or in a timer holds up that race. Some of them rest on checks that panic, so these facts are checked on every call instead: that the turn on record is the race's own, that a race or a leg starts only once and with a party, that a hoard still allows what was packed, and that a pack really is empty before its turn plays itself for that reason. That only staff can set someone else's name is checked in the same way.

## What's only tested
`stet test` runs the tests, some of them in Chromium. They include lost replies, stale screens, strangers, crashes and people acting at once.

- **The page** is only tested, apart from one step in estimating the server's time. That includes the story's words, the results, the clocks, and what stays in sight in a small window. The tests have no on-screen keyboard. That long names fit on every card is tested only by `stet test src/naming.tests --browser`.
- **The game's other parts** are where the chest starts, the draws for the turn order and for missing loot, when an empty pack's turn plays itself, that the timers run on time and each pace lasts as long as its label says, how well the bots play, and naming the winners.
- **The rest of what's sent** includes the deadlines, the camp's details, and what an earlier leg, the talk, a list of races and a record hold.
- **The rest of the secrets** are that no other reply or write gives one away, and that neither a bot's loot nor a drawn one depends on what a person packed. Nothing checks how long a reply takes.
- **Everything around a race** includes accounts and roles, that joining, leaving and rematches work, and telling apart names that only read alike.

## Finding your way
- share/ is for both the server and the page. rulebook.stet has the game's numbers, and name_rules.stet has the rules on a name.
- src/ is the server. There road, race and sight are the game itself, deduction works out which turns may play themselves, and game has an expedition's hoards, totals and order.
- src/state.stet and src/rules.stet say what's saved and how it may change, and src/access.stet says who may see and do what. Only src/referee.stet changes a saved race.
- In src/, hoards, honesty, secrecy, soundness, privacy, discretion and progress are proofs, and never run.
- site/ is the page, which starts in site/src/app.stet. A race's screen starts in game_screen.stet, and site/race_layout.css lays it out.

The page uses Stet's look, data tables, dialogs, toasts, icons, avatar and relative times. It leaves out extra/zoomable, since the board rearranges itself to fit the screen, and tabs, menus, tooltips and shortcuts, since a turn has few enough choices to show them all as labeled buttons. An expedition's legs are chosen with the look's segmented buttons and not with tabs, since the board and the story that they change share a layout with the turn and the talk, and aren't one panel.

## Putting it online
A built server starts with no settings, but nobody can join until it can send mail. `SMTP=log` prints the mail instead. Admins give roles, and can demote or disable each other. Staff can invite members and disable them.

Stet's pages are experimental, and `stet doc KNOWN.pages` lists their known bugs.

Run `stet accept` whenever the saved types change, and commit saved/. For a hosting service, run `stet release --verify --target x86_64-linux-gnu` and then `stet deploy docker`, which adds a Dockerfile and out/backup. Ship everything in out/, and give it these settings. `stet doc DEPLOY BACKUPS` has the rest.
- HOST=0.0.0.0 serves other machines, and PORT is 8080 by default. HOSTS lists the names that people call it by, separated by commas, such as notes.example.com or a router's nas.lan or nas.fritz.box. The server refuses any other, apart from an address or a local name such as localhost.
- STET_BEHIND_PROXY=https says that a proxy in front of it handles TLS. With no proxy, as on a local network, set it to `none`. Passwords and cookies then travel unencrypted.
- DATA is the folder that it saves in, which has to be on a disk that lasts. After the first start, set DATA_THERE=1, so that it won't start empty if that disk is missing. Back it up with `out/backup --from FOLDER --to NEW_FOLDER`, and never with cp.
- ADMIN_EMAIL and ADMIN_PASSWORD add an admin. Use an address that's yours, since its mail can reset the password. If no admin can sign in, a new address adds another.
- SMTP is the mail relay's HOST:PORT, and SMTP_LOGIN is user:password@HOST if it needs a login. MAIL_FROM is the sender's address, and SITE_URL is where a mail's links lead.
