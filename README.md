# The Chest Follows You

A race home from a dungeon, for two to six players. Everyone packs their loot in secret, a hungry chest chases whoever has the most, and you can slow down to slip a coin into a friend's pack. Whoever brings the most coins home wins.

A host sets the road and sends a link. Play live or at a turn a day, fill seats with bots, bluff in the chat, and afterward replay the race with every pack open. [NOTES.md](NOTES.md) has the exact rules, and what we decided where the spec is silent.

    stet run --watch    # serves it at http://127.0.0.1:8081, and prints the mail with your code to join
    stet test           # runs the tests. Both of these need Node 22.15 or later
    stet prove          # proves the claims

A built server starts with no settings, but nobody can join until it can send mail. `SMTP=log` prints the mail instead. Admins give roles, and can demote or disable each other. Staff can invite members and disable them.

## What's proved
- **Moves** (src/road.stet). A move is accepted exactly when the rules allow it. A walk is two spaces or ends at home. A plant is one space, and takes one coin from the giver's pack to the receiver's. No coin is made or lost, no pack goes below zero, and a pack that's home never changes.
- **The chest** (src/road.stet, src/race.stet). It moves after each round and at no other time, up to three spaces toward the richest traveler on the road, with ties going to the one farthest from home. It empties their pack exactly when it reaches them, and nobody else's.
- **Turns** (src/race.stet) go round in order, skipping those who are home, until everyone is.
- **Secrets** (src/secrecy.stet). One seat's view of an unfinished race is the same whatever the others carry, whichever other player they planted on and however much the chest took from them, as long as the pieces moved alike and the same people were bitten. That the server sends each person their own seat's view, and no secret beside it, is only tested. The compiler does limit which functions can read the saved loot and races.
- **Saved races** (src/state.stet). No call or timer can choose another's loot, seat another person, take another's turn early, change the road, change the party after the start, rewrite a race's history or speak in another's name. Only the host can start a race, add bots, remove others or call it off. The recorded hauls are the race's own.
- **Winning** (share/rulebook.stet). A haul wins exactly when it has a coin and none is larger. Naming the winners on the screen is only tested.

## What's only tested
Everything on the page. Also where the chest starts, the suspects that its move leaves, that each player starts with the loot that they chose, the bots, the turn clock, rematches, records, who can read the talk, and accounts. The tests include lost replies, stale screens, people acting at once, strangers and crashes.

Nothing stops one person from joining a race with two accounts.

## Finding your way
- share/rulebook.stet has the numbers. In src/, road, race and sight are the game itself, and know nothing of the server.
- src/state.stet and src/rules.stet say what's saved and how it may change, and src/access.stet says who may see and do what. Only src/referee.stet changes a saved race.
- site/ is the page, which starts in site/src/app.stet.

The page uses Stet's look, data tables, dialogs, toasts, icons, avatar and relative times. It leaves out extra/zoomable, since the board rearranges itself to fit the screen, and tabs, menus, tooltips and shortcuts, since a turn has few enough choices to show them all as labeled buttons.

## Putting it online
Stet's pages are experimental, and `stet doc KNOWN.pages` lists their known bugs.

Run `stet accept` whenever the saved types change, and commit saved/. For a hosting service, run `stet release --verify --target x86_64-linux-gnu` and then `stet deploy docker`, which adds a Dockerfile and out/backup. Ship everything in out/, and give it these settings. `stet doc DEPLOY BACKUPS` has the rest.
- HOST=0.0.0.0 serves other machines, and PORT is 8080 by default. HOSTS lists the names that people call it by, separated by commas, such as notes.example.com or a router's nas.lan or nas.fritz.box. The server refuses any other, apart from an address or a local name such as localhost.
- STET_BEHIND_PROXY=https says that a proxy in front of it handles TLS. With no proxy, as on a local network, set it to `none`. Passwords and cookies then travel unencrypted.
- DATA is the folder that it saves in, which has to be on a disk that lasts. After the first start, set DATA_THERE=1, so that it won't start empty if that disk is missing. Back it up with `out/backup --from FOLDER --to NEW_FOLDER`, and never with cp.
- ADMIN_EMAIL and ADMIN_PASSWORD add an admin. Use an address that's yours, since its mail can reset the password. If no admin can sign in, a new address adds another.
- SMTP is the mail relay's HOST:PORT, and SMTP_LOGIN is user:password@HOST if it needs a login. MAIL_FROM is the sender's address, and SITE_URL is where a mail's links lead.
