// The rules of the game that take more than one call to state. Nothing here runs in the page.
import ./bell { Bell, after_cut }
import ./casting { Casting, Depths, Ring, max_depth, ring_count }
import ./molds { Mold }
import ./score
import ./tones { Tone }
import ./verdict { is_rightly_named, judge }

// A fresh bell after these cuts have been tried, one after another.
pub fn after_cuts(mold: Mold, casting: Casting, cuts: [Ring]) -> Bell {
  claim every ring in 0..ring_count { result.depths[ring] == min(cuts.count_of(ring), max_depth) }
  claim every tone: Tone { result.cents(tone) == casting.sharpness(result.depths, tone) }

  var bell = Bell(mold, casting)
  for ring in cuts { _ = bell.cut(ring) }
  bell
}

pub proof fn a_fresh_bell_clashes(mold: Mold, casting: Casting, tone: Tone) {
  claim Bell(mold, casting).tuning(tone) == :sharp
}

pub proof fn order_does_not_matter(
  mold: Mold,
  casting: Casting,
  cuts: [Ring],
  shuffled: [Ring],
  tone: Tone,
) {
  require is_permutation(cuts, shuffled)
  claim after_cuts(mold, casting, cuts).cents(tone)
    == after_cuts(mold, casting, shuffled).cents(tone)
}

// Whatever trial cuts were made, taking off the rest of the added metal leaves the tuned bell.
pub proof fn removing_the_spare_metal_tunes_it(mold: Mold, casting: Casting, cuts: [Ring]) {
  require every ring in 0..ring_count { cuts.count_of(ring) == casting.spare[ring] }
  claim after_cuts(mold, casting, cuts).is_true()
  claim after_cuts(mold, casting, cuts).is_sweet()
}

// One trial cut for each ring takes only spare metal, and leaves no tone below its true pitch.
pub proof fn trial_cuts_are_safe(mold: Mold, casting: Casting, trials: [Ring], tone: Tone) {
  require every ring in 0..ring_count { trials.count_of(ring) <= 1 }
  claim every ring in 0..ring_count {
    after_cuts(mold, casting, trials).depths[ring] <= casting.spare[ring]
  }

  claim after_cuts(mold, casting, trials).cents(tone) >= 0
}

// The trials never do the player's work: after them, every tone is still too sharp.
pub proof fn trial_cuts_leave_every_tone_sharp(mold: Mold, seed: Int, trials: [Ring], tone: Tone) {
  require every ring in 0..ring_count { trials.count_of(ring) <= 1 }
  claim after_cuts(mold, mold.cast(seed), trials).tuning(tone) == :sharp

  spec made = mold.cast(seed)
  spare_metal_keeps_it_sharp(made, after_cuts(mold, made, trials).depths, made.governor(tone), tone)
}

proof fn spare_metal_keeps_it_sharp(casting: Casting, depths: Depths, ring: Ring, tone: Tone) {
  require every other in 0..ring_count { depths[other] <= casting.spare[other] }
  require depths[ring] < casting.spare[ring]
  claim casting.sharpness(depths, tone) >= casting.drop(ring, tone)
}

pub proof fn no_cut_raises_a_tone(bell: Bell, ring: Ring, tone: Tone) {
  claim after_cut(bell, ring).cents(tone) <= bell.cents(tone)
}

pub proof fn a_flat_tone_is_for_good(bell: Bell, tone: Tone) {
  require bell.tuning(tone) == :flat
  claim not bell.can_end_within(bell.mold.tolerance)

  prove every depths: Depths {
    if bell.ends_within(depths, bell.mold.tolerance) {
      bell.cents_at(depths, tone) <= bell.cents(tone)
    }
  }
}

// The notebook's figure for a ring is how far the tone really moves, at its first cut or any other.
pub proof fn the_notebook_is_right(bell: Bell, ring: Ring, tone: Tone) {
  require bell.can_cut(ring)

  spec after = after_cut(bell, ring)
  claim after.measured(ring, tone) == some(bell.cents(tone) - after.cents(tone))
  claim bell.measured(ring, tone) is none or bell.measured(ring, tone) == after.measured(ring, tone)
}

pub proof fn the_gauges_are_right(bell: Bell, ring: Ring, tone: Tone) {
  require bell.can_cut(ring)

  spec after = after_cut(bell, ring)
  claim after.last_fall(tone) == bell.cents(tone) - after.cents(tone)
  claim if bell.depths[ring] > 0 { bell.forecast(ring, tone) == some(after.cents(tone)) }
}

pub fn after_plan(take bell: Bell) -> Bell {
  _ = bell.cut_plan()
  bell
}

// Cutting a plan leaves just the tones that it showed and sounded, and the gauges give the whole
// fall.
pub proof fn a_plan_keeps_its_word(bell: Bell, tone: Tone) {
  spec after = after_plan(bell)
  claim after.cents(tone) == bell.planned_cents(tone)
  claim identical(score.struck(after), score.planned(bell))
  claim if bell.has_plan() {
    after.last_fall(tone) == bell.cents(tone) - after.cents(tone)
  }
}

// It makes no difference whether cuts were taken as a plan, or one at a time in any order.
pub proof fn a_plan_is_its_cuts(bell: Bell, cuts: [Ring], tone: Tone) {
  require every ring in 0..ring_count { cuts.count_of(ring) == bell.depths[ring] + bell.plan[ring] }
  claim after_plan(bell).cents(tone) == after_cuts(bell.mold, bell.cast_as(), cuts).cents(tone)
}

// A player who circles the largest figure in a full column is never marked wrong.
pub proof fn the_largest_figure_is_the_answer(bell: Bell, tone: Tone, circled: Ring) {
  require bell.is_hung
  require every ring in 0..ring_count {
    bell.measured(ring, tone) is some(drop)
      and bell.measured(circled, tone) is some(most)
      and drop <= most
  }

  claim bell.answer(tone) == some(circled)
}

pub proof fn there_is_a_star_for_each_feat(bell: Bell) {
  require bell.is_hung

  spec is_sweet = every tone: Tone { bell.cents(tone).abs() <= bell.mold.tolerance }
  spec is_named = every tone: Tone { is_rightly_named(bell, tone) }
  spec is_true = every tone: Tone { bell.cents(tone) == 0 }
  claim judge(bell)?.stars() == some(Int(is_sweet) + Int(is_named) + Int(is_true))
}

pub proof fn no_star_is_won_without_work(bell: Bell) {
  require bell.is_hung
  require every ring in 0..ring_count { bell.depths[ring] == 0 }
  require any tone: Tone { bell.guess(tone) is none }
  claim judge(bell)?.stars() == some(0)
}

pub proof fn faultless_work_wins_three_stars(bell: Bell) {
  require bell.is_hung
  require every ring in 0..ring_count { bell.depths[ring] == bell.cast_as().spare[ring] }
  require every tone: Tone { bell.guess(tone) == some(bell.cast_as().governor(tone)) }
  claim judge(bell)?.stars() == some(3)
}
