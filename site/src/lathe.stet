// The bell, and the buttons that cut and strike it.
import icons { Icon }
import ./bell { Bell }
import ./foundry
import ./picture { Picture }

pub view Lathe(bell: Bell) {
  ring = foundry.chosen_ring

  <section aria-label="The lathe">
    <Picture bell={bell}/>
    <div class="controls">
      <button class="primary" disabled={not bell.can_cut(ring)} on.click={foundry.cut(ring)}>
        "Cut ring {ring + 1}"
      </button>
      <button on.click={foundry.strike()}><Icon name={icons.gavel}/>"Strike"</button>
      <button on.click={foundry.hear_in_tune()}><Icon name={icons.ear}/>"Hear it in tune"</button>
    </div>
  </section>
}
