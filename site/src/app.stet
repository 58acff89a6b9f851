import icons { Icon }
import widgets/tabs
import widgets/tooltips
import ./beam { Beam }
import ./foundry
import ./gauges { Gauges }
import ./lathe { Lathe }
import ./notebook { Notebook }
import ./sound
import ./speaker { Speaker, WebSpeaker }

with Speaker = WebSpeaker {}

view Page() {
  <main class="foundry dark">
    <header>
      <hgroup>
        <h1>"Tuning the Fresh Bell"</h1>
        <p>"Five tones, eight rings, and no way to put the metal back."</p>
      </hgroup>
      <Beam/>
      <Tools/>
    </header>
    <tabs.Panel id="bells">
      <div class="bench">
        <Lathe bell={foundry.bell}/>
        <section class="desk" aria-label="Measurements">
          <Gauges bell={foundry.bell}/>
          <Notebook bell={foundry.bell}/>
        </section>
      </div>
    </tabs.Panel>
    <tooltips.Tooltips/>
  </main>
}

view Tools() {
  <div class="tools">
    <button
      class="ghost icon"
      aria-label="Mute"
      data-tip="Mute"
      aria-pressed={sound.is_muted}
      on.click={sound.toggle_mute()}
    >
      <Icon name={if sound.is_muted { icons.volume_x } else { icons.volume_2 }}/>
    </button>
  </div>
}
