// What the pencilled cuts would do, and the buttons that act on them all.
import icons { Icon }
import ./bell { Bell }
import ./foundry
import ./moves
import ./questions
import ./wording

pub view Plan(bell: Bell) {
  is_empty = not bell.has_plan()

  <section class="plan" class.blank={is_empty} aria-label="The plan">
    <p role="status">
      if is_empty {
        "Try cuts in pencil first, in the notebook. They take no metal."
      } else {
        {wording.plan_result(bell)}
      }
    </p>
    <div class="buttons">
      <button disabled={is_empty} on.click={foundry.hear_plan()}>
        <Icon class="wide-only" name={icons.ear}/>"Hear the plan"
      </button>
      <button disabled={is_empty} on.click={questions.cut_plan()}>"Cut the plan"</button>
      <button class="ghost" disabled={is_empty} on.click={moves.rub_out_plan()}>
        <Icon class="wide-only" name={icons.eraser}/>"Rub out the plan"
      </button>
    </div>
  </section>
}
