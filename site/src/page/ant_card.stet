// A card about the ant whom the viewer is following.
import icons { Icon }
import /site/src/viewer/following
import /site/src/viewer/story { Kin, Story }
import ./state

live followed: Story? = following.card(state.current)
live quorum = state.current.world.temperament.quorum

pub view AntCard() {
  ant = @followed else return

  <aside class="ant-card" aria-label="The ant you're following">
    <header>
      <h2>{ant.name}</h2>
      <button
        class="ghost icon small"
        aria-label="Stop following"
        on.click={state.stop_following()}
      >
        <Icon name={icons.x}/>
      </button>
    </header>
    <p class="doing">{ant.doing}</p>
    <p class="landmarks">"Remembers {ant.landmarks.with_noun("landmark", "landmarks")}."</p>
    if ant.helpers is some(helpers) {
      <p class="helpers">
        "Has lately met {helpers.with_noun("helper", "helpers")}, so she'd now {if helpers >= @quorum { "carry" } else { "teach" }}."
      </p>
    }
    if ant.kin is some(kin) { <Kinship kin={kin}/> }
    <footer>
      <button class="small" disabled={not ant.is_pair_together} on.click={state.separate()}>
        "Separate them"
      </button>
      <button class="small" disabled={not ant.is_pair_together} on.click={state.switch_pair()}>
        if ant.is_in_carry { "Teach instead" } else { "Carry instead" }
      </button>
    </footer>
  </aside>
}

view Kinship(kin: Kin) {
  hex = kin.pigment.hex

  <div class="kin" style.border-color="rgb({hex >> 16} {(hex >> 8) & 255} {hex & 255})">
    <b>"{kin.family} family"</b>
    <p>
      if kin.teachers.is_empty() {
        "She found the route herself."
      } else {
        "Learned from {kin.teachers.join(", who learned from ")}, who found the route."
      }
    </p>
    if kin.pupils > 0 {
      <p>"Has taught {kin.pupils}, and has {kin.heirs.with_noun("heir", "heirs")} in all."</p>
    }
  </div>
}
