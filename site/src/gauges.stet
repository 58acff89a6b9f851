// A gauge for each tone: where it is, how far it last fell, and where the next cut or the
// whole plan would take it.
import icons { Icon }
import ./bell { Bell, tuning_of }
import ./dial { height, signed }
import ./foundry
import ./tones { Tone }

pub view Gauges(bell: Bell) {
  <div class="gauges" key={bell.mold}>
    <div class="legend">
      <h2>"Tones"</h2>
      <p>"in cents from true"</p>
      <ul>
        <li class="now">"now"</li>
        <li class="next">"next cut"</li>
        if not bell.is_hung { <li class="whole-plan">"plan"</li> }
        <li class="goal">"sweet ±{bell.mold.tolerance}"</li>
      </ul>
    </div>
    for tone in Tone.all {
      <Gauge bell={bell} tone={tone}/>
    }
  </div>
}

// The gauges' figures again, for a narrow window, where the gauges are far from the Cut button.
pub view Readout(bell: Bell) {
  <dl class="readout">
    for tone in Tone.all {
      <div class="tone-{tone.name} is-{bell.tuning(tone).name}">
        <dt>{tone.label}</dt>
        <dd class="reading">{signed(bell.cents(tone))}</dd>
        if bell.has_plan() { <dd><PlannedFigure bell={bell} tone={tone}/></dd> }
      </div>
    }
  </dl>
}

view Gauge(bell: Bell, tone: Tone) {
  fall = bell.last_fall(tone)

  <div
    class="gauge tone-{tone.name} is-{bell.tuning(tone).name}"
    role="group"
    aria-label={tone.label}
  >
    <button
      class="plain tone"
      aria-label="Hear the {tone.name} alone"
      data-tip="The {tone.name} is {tone.interval}. Click to hear it alone."
      on.click={foundry.hear_alone(tone)}
    >
      {tone.label}
      <Icon name={icons.volume_1}/>
    </button>
    <Track bell={bell} tone={tone}/>
    <strong class="cents">{signed(bell.cents(tone))}</strong>
    <span class="tuning">{bell.tuning(tone).name}</span>
    <span class="moved">
      if fall > 0 { "fell {fall}" }
    </span>
    <span class="plan-line">
      if bell.has_plan() { <PlannedFigure bell={bell} tone={tone}/> }
    </span>
  </div>
}

view PlannedFigure(bell: Bell, tone: Tone) {
  <span class="sr-only">"After the plan: "</span>
  <b class="planned would-be-{bell.planned_tuning(tone).name}">
    {signed(bell.planned_cents(tone))}
  </b>
}

view Track(bell: Bell, tone: Tone) {
  cents = bell.cents(tone)
  tolerance = bell.mold.tolerance

  <div class="track">
    <Stretch class="target" bell={bell} from={-tolerance} to={tolerance}/>
    <Stretch class="trail" bell={bell} from={cents} to={cents + bell.last_fall(tone)}/>
    <div class="needle" style.bottom="{height(bell, cents)}%"></div>
    if bell.forecast(foundry.chosen_ring, tone) is some(next) and next != cents {
      <div
        class="forecast"
        class.too-far={tuning_of(next, tolerance) == :flat}
        style.bottom="{height(bell, next)}%"
      >
        <span class="sr-only">"After the next cut: "</span>
        <small>{signed(next)}</small>
      </div>
    }
    if bell.has_plan() {
      <div
        class="plan-mark would-be-{bell.planned_tuning(tone).name}"
        style.bottom="{height(bell, bell.planned_cents(tone))}%"
      ></div>
    }
  </div>
}

// The part of a track between two pitches.
view Stretch(bell: Bell, from: Int, to: Int, ...div) {
  <div style.bottom="{height(bell, from)}%" style.top="{100 - height(bell, to)}%" ...></div>
}
