// The bell, and the buttons that cut and strike it.
import icons { Icon }
import ./bell { Bell }
import ./casting { Ring }
import ./foundry
import ./gauges { Readout }
import ./moves
import ./picture { Picture }
import ./result { Finale, Result }
import ./save
import ./stage { tones_at_risk }
import ./verdict { judge }
import ./wording

pub view Lathe(bell: Bell) {
  <section aria-label="The lathe">
    <Picture bell={bell}/>
    <div id="console" class="console" class.at-work={not bell.is_hung} tabindex="-1">
      <div>
        if not bell.is_hung { <Readout bell={bell}/> }
        <Controls bell={bell}/>
      </div>
      <Remarks bell={bell}/>
    </div>
  </section>
}

view Controls(bell: Bell) {
  <div class="controls">
    if not bell.is_hung { <CutButton bell={bell} ring={foundry.chosen_ring}/> }
    <button on.click={foundry.strike()}><Icon name={icons.gavel}/>"Strike"</button>
    <button on.click={foundry.hear_in_tune()}><Icon name={icons.ear}/>"Hear it in tune"</button>

    // This comes last and Cut comes first, to keep a double click from cutting the next bell. On a
    // small phone that's scrolled, Cut can still appear just here.
    if bell.is_hung and save.tower.next_to_tune() is some(next) {
      <button class="main primary" on.click={foundry.choose_bell(next)}>
        "On to {next.label}"
      </button>
    }
  </div>
}

view Remarks(bell: Bell) {
  <div class="remarks" role="status">
    if moves.is_overtaken {
      <p class="overtaken">"Nothing was done, since another window had changed this bell."</p>
    }
    if judge(bell) is some(verdict) {
      <Result name={bell.mold.label} verdict={verdict}/>
      if save.tower.next_to_tune() is none { <Finale bells={save.tower.bells}/> }
    } else {
      <p>{wording.remarks(bell, foundry.chosen_ring, foundry.advice)}</p>
    }
  </div>
}

view CutButton(bell: Bell, ring: Ring) {
  is_risky = not tones_at_risk(bell, ring).is_empty()

  <button
    class="main"
    class.primary={not is_risky and (foundry.is_cut_advised or not bell.is_sweet())}
    class.risky={is_risky}
    disabled={not bell.can_cut(ring)}
    on.click={foundry.cut(ring)}
    on.keydown.enter={if event.repeat { event.prevent_default() }}
  >
    "Cut ring {ring + 1}"
  </button>
}
