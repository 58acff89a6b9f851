// The gauges and the notebook, with Undo and the buttons that end the work on a bell.
import icons { Icon }
import ./bell { Bell }
import ./foundry
import ./gauges { Gauges }
import ./notebook { Notebook }
import ./questions
import ./undo

pub view Desk(bell: Bell) {
  <section class="desk" aria-label="The tuner's desk">
    <Gauges bell={bell}/>
    <Notebook bell={bell}/>
    <footer>
      <button class="ghost" disabled={not undo.is_possible} on.click={undo.take_back()}>
        <Icon class="wide-only" name={icons.undo_2}/>"Undo"
      </button>
      <button class="ghost" on.click={questions.recast()}>
        <Icon class="wide-only" name={icons.flame}/>"Recast"
      </button>
      if not bell.is_hung {
        <button class="ghost" on.click={foundry.ask_founder()}>
          <Icon class="wide-only" name={icons.message_circle}/>"Ask the founder"
        </button>
        <button
          class="end"
          class.primary={bell.is_finished() and not foundry.is_cut_advised}
          on.click={questions.hang()}
        >
          <Icon class="wide-only" name={icons.bell}/>
          "Hang the bell"
        </button>
      }
    </footer>
  </section>
}
