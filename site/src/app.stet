import icons { Icon }
import json
import widgets/dialog
import widgets/tabs
import widgets/tooltips
import ./backup { Backup, FileBackup }
import ./beam { Beam, ChimeButton }
import ./bell { Bell }
import ./casting { Casting }
import ./copies { wins }
import ./desk { Desk }
import ./foundry
import ./help { Help }
import ./keeper
import ./keys
import ./lathe { Lathe }
import ./moves
import ./plan { Plan }
import ./questions
import ./reader
import ./save
import ./sound
import ./speaker { Speaker, WebSpeaker }
import ./tower { Tower, tower_in }

with Speaker = WebSpeaker {}, Backup = FileBackup {}

// No bell is melted down unless the player has said yes about that very bell.
claim before Tower.recast(_, seen, _) {
  questions.agrees_to_melt(seen) returned true and dialog.confirm returned true
}

// Nor is one hung, unless it's sweet, has all five names and has no plan.
claim before moves.apply(seen, move) {
  move != :hang
    or (Bell.is_finished(seen) returned true and Bell.has_plan(seen) returned false)
    or (questions.agrees_to_hang(seen) returned true and dialog.confirm returned true)
}

// Nor is a plan cut without a yes about that very bell, of which the plan is a part.
claim before moves.apply(seen, move) {
  move != :cut_plan
    or (questions.agrees_to_cut(seen) returned true and dialog.confirm returned true)
}

// Nothing gets round that yes by making new bells, other than the five that the page opens with.
claim never uses Bell.new except [Tower.recast, save.stand_in]

// No backup is written until it has been read, and then not with fewer moves than were found in it.
claim before Backup.write(text) {
  any reader.wait_for_backup(_) returned kept { wins(tower_in(text), tower_in(kept), :browser) }
}

// Nothing peeks at a bell by cutting or hanging a copy of it, but the founder when she's asked.
claim never uses Bell.cut except [moves.apply, foundry.ask_founder]
claim never uses Bell.cut_plan except [moves.apply]
claim never uses Bell.hang except [moves.apply]

// A casting is only asked about by way of the methods that secrets.stet covers.
claim never uses Casting.governor except [Bell.answer]
claim never uses Casting.drop except [Bell.measured, Bell.cents, Bell.fresh_cents]

// A bell's JSON has its whole casting, so only the saves may write any.
claim never uses json.encode except [
  save.slot,
  save.older_slot,
  foundry.saved_mold,
  sound.saved_mute,
]

view Page() {
  <main class="foundry dark" on.keydown={if keeper.progress.shows_bells() { keys.press(event) }}>
    if keeper.progress.shows_notice() { <Notice/> }
    <header>
      <hgroup>
        <h1>"Tuning the Fresh Bell"</h1>
        <p>"Five tones, eight rings, and no way to put the metal back."</p>
      </hgroup>
      if keeper.progress.shows_bells() {
        <Beam/>
        <Tools/>
      }
    </header>
    if keeper.progress.shows_bells() {
      <tabs.Panel id="bells">
        <div class="bench">
          <Lathe bell={foundry.bell}/>
          <Desk bell={foundry.bell}/>
          if not foundry.bell.is_hung { <Plan bell={foundry.bell}/> }
        </div>
      </tabs.Panel>
    } else {
      <p class="looking" role="status">"Looking for your bells…"</p>
    }
    <dialog.ConfirmDialog/>
    <tooltips.Tooltips/>
  </main>
}

view Notice() {
  <div class="unchecked">
    <p role="alert">
      "Your saved bells couldn't be checked. These may not be your latest, and moves made now may "
      "replace them."
    </p>
    <button class="small" on.click={keeper.dismiss_notice()}>"Dismiss"</button>
  </div>
}

view Tools() {
  <div class="tools">
    <ChimeButton/>
    <Help/>
    <button
      class="ghost icon"
      aria-label="Mute"
      data-tip="Mute"
      aria-pressed={sound.is_muted}
      on.click={sound.toggle_mute()}
    >
      <Icon name={if sound.is_muted { icons.volume_x } else { icons.volume_2 }}/>
    </button>
  </div>
}
