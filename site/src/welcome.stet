// What a visitor sees in place of any screen that needs an account.
import router
import ./figures { ChestFigure, CoinFigure, TravelerFigure }
import ./how_to_play { HowToPlay }
import ./sign_in { SignInForm }

pub view Welcome() {
  <main class="flow">
    <div class="welcome">
      <div class="stack">
        <Chase/>
        <h1>"The Chest Follows You"</h1>
        <p class="pitch">
          "Race your friends home from the dungeon. The treasure chest wants its gold back, and it's chasing whoever has the most. Make sure that's someone else."
        </p>
      </div>
      <div class="stack">
        if router.segments().first() == "races" {
          <p class="alert primary sign-in">
            "Sign in or create an account, and you'll go straight to this race."
          </p>
        }
        <SignInForm/>
      </div>
    </div>
    <section><h2>"How to play"</h2><HowToPlay/></section>
  </main>
}

pub view Chase() {
  <svg
    class="chase"
    viewBox="0 0 420 150"
    role="img"
    aria-label="A chest with teeth chases three travelers"
  >
    <rect width="420" height="150" fill="#33284a"/>
    <circle cx="352" cy="38" r="19" fill="#fdeec2"/>
    <path d="M0 96Q70 52 160 88T300 78T420 84V150H0Z" fill="#3d5247"/>
    <path d="M0 112Q210 96 420 112V150H0Z" fill="#58784a"/>
    <path d="M0 122Q210 112 420 122V142Q210 134 0 142Z" fill="#d9bd8a"/>
    <g transform="translate(76 126) rotate(7) scale(1.25)"><ChestFigure/></g>
    <g transform="translate(210 128) rotate(6) scale(1.15)"><TravelerFigure cloak={:red}/></g>
    <g transform="translate(285 128) rotate(6) scale(1.15)"><TravelerFigure cloak={:blue}/></g>
    <g transform="translate(365 131) rotate(6) scale(1.15)"><TravelerFigure cloak={:yellow}/></g>
    <g transform="translate(249 76) scale(.8)"><CoinFigure/></g>
  </svg>
}
