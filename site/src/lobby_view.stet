// A race that hasn't started: who is going, how to invite more, and what to pack.
import browser
import icons { Icon }
import router
import widgets/dialog
import widgets/toasts
import ../../share/codes
import ../../share/rulebook { Loot, max_travelers }
import ../../src/games { Companion, GameView }
import ../../src/lobby
import ../../src/turns
import ./figures { TravelerIcon }
import ./loot_picker { LootPicker }
import ./narration
import ./standings { Standings }
import ./welcome { Chase }

pub view Invitation(game: GameView) {
  <div class="with-aside">
    <div class="card stack">
      <Chase/>
      if game.party.size < max_travelers {
        <h2>"You're invited"</h2>
        <p class="muted">
          "Grab some loot, run for home, and make sure that someone else is richer."
        </p>
        if game.terms.legs is some(legs) {
          <p>"This is an expedition of {legs} legs, with one hoard and one score for them all."</p>
        }
        <button class="primary" on.click={await Server.lobby.join(game.code)}>
          "Join the {narration.kind(game.terms)}"
        </button>
      } else {
        <h2>"This race is full"</h2>
        <a href="/">"Host one of your own"</a>
      }
    </div>
    <div class="card stack"><Party game={game}/></div>
  </div>
}

pub view Lobby(game: GameView, my_loot: Loot?) {
  <div class="stack main">
    <LootPicker game={game} packed={my_loot}/>
    <InviteCard code={game.code}/>
    if game.expedition is some(expedition) {
      <Standings expedition={expedition} party={game.party}/>
    }
  </div>
  <div class="card stack side">
    <Party game={game}/>
    if game.am_host { <HostButtons game={game}/> } else { <GuestButtons game={game}/> }
  </div>
}

view Party(game: GameView) {
  <h2>"Travelers " <small class="muted">"{game.party.size} of {max_travelers}"</small></h2>
  <ul class="list party" tabindex="-1">
    for companion in game.party { <PartyRow game={game} companion={companion}/> }
  </ul>
}

view PartyRow(game: GameView, companion: Companion) {
  fn remove() {
    (code, seat_id) = (game.code, companion.id)
    is_sure = companion.is_bot
      or await dialog.confirm(
        "Remove {companion.name} from this race?",
        detail: "They won't be able to join it again.",
        accept: "Remove them",
        decline: "Keep them",
        is_destructive: true,
      )
    if is_sure { await Server.lobby.remove(code, seat_id) }
  }

  <li>
    <TravelerIcon cloak={companion.cloak}/>
    <div>{narration.label(companion)}</div>
    <PackingStatus companion={companion}/>
    if game.am_host and not companion.is_me {
      <button
        class="ghost icon small"
        aria-label="Remove {companion.name}"
        on.click={await remove()}
      >
        <Icon name={icons.x}/>
      </button>
    }
  </li>
}

pub view PackingStatus(companion: Companion) {
  if companion.is_packed {
    <span class="status success">"Packed"</span>
  } else {
    <span class="status">"Choosing"</span>
  }
}

view InviteCard(code: Text) {
  fn copy_link() {
    if await Clipboard.write(browser.window.location.href) {
      toasts.show("The link is copied.", kind: :success)
    } else {
      toasts.show("This browser wouldn't copy it. Send this page's address instead.")
    }
  }

  <div class="card stack">
    <h2>"Invite your friends"</h2>
    <p class="muted">"Send them the link, or read out the code."</p>
    <div class="row">
      <strong class="race-code">{codes.spaced(code)}</strong>
      <button on.click={await copy_link()}><Icon name={icons.link}/>"Copy the link"</button>
    </div>
  </div>
}

fn obstacle_to_starting(game: GameView) -> Text? {
  if game.party.size < game.terms.fewest_travelers() {
    if game.terms.is_expedition() {
      return "An expedition needs three travelers. Invite a friend or add a bot."
    }

    return "Invite a friend or add a bot. It's best with four or more."
  }

  game.party.first_where(it => not it.is_packed).map(it => {
    if it.is_me { "Pack your loot first." } else { "Waiting for {it.name} to pack." }
  })
}

view HostButtons(game: GameView) {
  live obstacle = obstacle_to_starting(game)

  fn call_off() {
    code = game.code
    if await dialog.confirm(
      "Call off this {narration.kind(game.terms)}?",
      accept: "Call it off",
      decline: "Keep it",
      is_destructive: true,
    ) {
      await Server.lobby.call_off(code)
      router.push("/")
    }
  }

  if game.party.size < max_travelers {
    <button on.click={await Server.lobby.add_bot(game.code)}>
      <Icon name={icons.bot}/>"Add a bot"
    </button>
  }
  <button
    class="primary large"
    disabled={@obstacle is not none}
    on.click={await Server.turns.start(game.code)}
  >
    "Start the {narration.kind(game.terms)}"
  </button>
  if @obstacle is some(reason) { <p class="muted">{reason}</p> }
  <button class="link" on.click={await call_off()}>
    "Call off the {narration.kind(game.terms)}"
  </button>
}

view GuestButtons(game: GameView) {
  <p class="muted">
    "{game.host} can start the {narration.kind(game.terms)} once everyone has packed."
  </p>
  <button class="link" on.click={await Server.lobby.leave(game.code)}>
    "Leave the {narration.kind(game.terms)}"
  </button>
}
