// The rules, in a dialog, and the button that opens it.
import icons { Icon }
import widgets/dialog
import ./keys { KeyList }

pub view Help() {
  var is_open = false

  <button class="ghost" on.click={@is_open = true}>
    <Icon name={icons.book_open}/>"How to play"
  </button>
  if @is_open {
    <dialog.Dialog class="help" aria-label="How to tune a bell" on.close={@is_open = false}>
      <h2 tabindex="-1" autofocus>"How to tune a bell"</h2>
      <Rules/>
      <KeyList/>
      <button class="primary" on.click={@is_open = false}>"To the lathe"</button>
    </dialog.Dialog>
  }
}

view Rules() {
  <p>
    "A bell sounds five tones at once. It's cast too thick on purpose, so they all start sharp, and "
    "shaving its inside lowers them. Nothing can raise one again."
  </p>
  <ol>
    <li>
      <b>"Experiment. "</b>
      "Choose a ring and cut it. The bell is struck, and the notebook records how far each tone fell. "
      "There's enough spare metal for one trial cut from every ring."
    </li>
    <li>
      <b>"Name the rings. "</b>
      "The ring that moves a tone most governs it. Circle it in that tone's column."
    </li>
    <li>
      <b>"Tune. "</b>
      "Bring all five tones into the green. A ring does the same thing at every cut, in any order, "
      "so you can plan ahead."
    </li>
    <li>
      <b>"Plan in pencil. "</b>
      "Once a ring has been tried, you can pencil in more cuts on its row of the notebook, and rub them "
      "out again. The gauges show where the whole plan would leave each tone, and you can hear it. No "
      "metal goes until you cut the plan, which takes all of its cuts at once."
    </li>
    <li>
      <b>"Undo a slip. "</b>
      "Undo takes back your latest change to this bell's plan or names, and each press goes one further "
      "back. It never puts metal back, and a reload forgets what there was to undo."
    </li>
    <li>
      <b>"Hang the bell. "</b>
      "There's a star for a sweet chord, one for five right names, and one for every tone at exactly 0."
    </li>
  </ol>
  <p>
    "Pitch is in cents, and there are 100 from one key of a piano to the next. You can hear it too: each "
    "tone throbs against its true pitch, and the throbbing slows as it comes into tune."
  </p>
  <p>
    "The five bells get harder from Wren to Bittern, and the chime plays them as you've left them."
  </p>
}
