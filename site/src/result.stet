// The verdict on a hung bell, and on the whole tower.
import ./bell { Bell }
import ./chime
import ./verdict { Verdict, judge }

pub view Result(name: Str, verdict: Verdict) {
  sound = if verdict.is_true { "dead true" } else if verdict.is_sweet { "sweet" } else { "sour" }

  <div class="result">
    <h2>"{name} rings {sound}"</h2>
    <ul>
      <Star is_won={verdict.is_sweet}>"A sweet chord"</Star>
      <Star is_won={verdict.is_all_named()}>
        "{verdict.rightly_named} of 5 rings rightly named"
      </Star>
      <Star is_won={verdict.is_true}>"Every tone at 0"</Star>
    </ul>
  </div>
}

pub view Finale(bells: [Bell]) {
  stars = bells.filter_map(bell => judge(bell)).sum(verdict => verdict.stars())

  <p class="finale">
    <span>"All five bells are hung, with {stars} of 15 stars."</span>
    <button class="primary" on.click={chime.ring()}>"Hear your tower"</button>
  </p>
}

view Star(is_won: Bool, children: view()) {
  <li class.won={is_won}>
    <span role="img" aria-label={if is_won { "Won" } else { "Missed" }}>
      if is_won { "★" } else { "☆" }
    </span>
    " "
    children()
  </li>
}
