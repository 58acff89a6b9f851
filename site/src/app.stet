import widgets/tabs
import ./beam { Beam }
import ./foundry
import ./gauges { Gauges }
import ./lathe { Lathe }
import ./notebook { Notebook }

view Page() {
  <main class="foundry dark">
    <header>
      <hgroup>
        <h1>"Tuning the Fresh Bell"</h1>
        <p>"Five tones, eight rings, and no way to put the metal back."</p>
      </hgroup>
      <Beam/>
    </header>
    <tabs.Panel id="bells">
      <div class="bench">
        <Lathe bell={foundry.bell}/>
        <section class="desk" aria-label="Measurements">
          <Gauges bell={foundry.bell}/>
          <Notebook bell={foundry.bell}/>
        </section>
      </div>
    </tabs.Panel>
  </main>
}
