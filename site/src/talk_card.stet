// Where a race's players bluff, plead and accuse.
import ../../src/talk
import ./direction { Words }

pub view TalkCard(code: Text) {
  live remarks = Server.talk.heard(code)

  <div class="card stack">
    <h2>"Road talk"</h2>
    <div class="remarks" role="log" aria-label="What's been said" tabindex="0">
      if @remarks is some(remarks) {
        if remarks.is_empty() {
          <p class="muted">"Tell them how poor you are. It needn't be true."</p>
        }
        <div>
          for said in remarks {
            <p>
              <strong class="cloak-{said.cloak?.name else "none"}">
                <Words text={said.speaker}/>
              </strong>
              " " <Words text={said.text}/>
            </p>
          }
        </div>
      }
    </div>
    <form
      class="row"
      on.submit={
        await Server.talk.say(code, form)
        form.reset()
      }
    >
      <div>
        <input
          name="text"
          aria-label="Your remark"
          placeholder="I only took three, honest"
          required
          autocomplete="off"
        />
      </div>
      <button>"Say"</button>
    </form>
  </div>
}
