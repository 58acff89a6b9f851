// Until a bell is hung, nothing that's worked out from it depends on what the player hasn't found.
// The founder's advice is the exception, since it's a hint. Nothing here runs in the page.
import ./bell { Bell }
import ./casting { Ring, ring_count }
import ./outcome { outcome }
import ./score
import ./stage { stage, tones_at_risk }
import ./tones { Tone }
import ./verdict { judge }
import ./wording { plan_result, remarks }

// Two bells that have had the same moves, sound the same, and answered each cut alike. They may
// differ in their uncut rings, in their spare metal, in which ring governs each tone, and in what's
// pencilled.
pub spec fn look_alike(one: Bell, other: Bell) -> Bool {
  not one.is_hung
    and not other.is_hung
    and one.mold == other.mold
    and one.depths == other.depths
    and one.last_cut == other.last_cut
    and one.last_plan == other.last_plan
    and one.guesses == other.guesses
    and (every tone: Tone { one.cents(tone) == other.cents(tone) })
    and (every ring in 0..ring_count {
      one.depths[ring] == 0 or every tone: Tone { one.drop(ring, tone) == other.drop(ring, tone) }
    })
}

pub proof fn no_figure_tells_them_apart(one: Bell, other: Bell, ring: Ring, tone: Tone) {
  require look_alike(one, other)
  claim one.measured(ring, tone) == other.measured(ring, tone)
  claim one.last_fall(tone) == other.last_fall(tone)
  claim one.forecast(ring, tone) == other.forecast(ring, tone)
  claim one.answer(tone) == other.answer(tone)
  claim one.spare(ring) == other.spare(ring)
  claim judge(one) == judge(other)
}

// The gauges are scaled by the tones as they were cast.
pub proof fn no_scale_tells_them_apart(one: Bell, other: Bell, tone: Tone) {
  require look_alike(one, other)
  claim one.fresh_cents(tone) == other.fresh_cents(tone)

  the_cuts_account_for_the_fall(one, tone)
  the_cuts_account_for_the_fall(other, tone)
  prove every ring in 0..ring_count { fall_from(one, ring, tone) == fall_from(other, ring, tone) }
}

spec fn fall_from(bell: Bell, ring: Ring, tone: Tone) -> Int {
  bell.depths[ring] * bell.drop(ring, tone)
}

proof fn the_cuts_account_for_the_fall(bell: Bell, tone: Tone) {
  claim bell.fresh_cents(tone) - bell.cents(tone)
    == range_list(0, ring_count).sum(ring => fall_from(bell, ring, tone))
}

pub proof fn no_guidance_tells_them_apart(one: Bell, other: Bell, chosen: Ring) {
  require look_alike(one, other)
  claim one.is_finished() == other.is_finished()
  claim tones_at_risk(one, chosen) == tones_at_risk(other, chosen)
  claim stage(one, chosen) == stage(other, chosen)
  claim remarks(one, chosen, none) == remarks(other, chosen, none)
}

pub proof fn no_sound_tells_them_apart(one: Bell, other: Bell, tone: Tone) {
  require look_alike(one, other)
  claim identical(score.struck(one), score.struck(other))
  claim identical(score.alone(one, tone), score.alone(other, tone))
}

// So the figures, the guidance and the sounds above all go by the real metal.
pub proof fn a_plan_leaves_a_bell_alike(one: Bell, other: Bell) {
  require one.is_same_but_for_plan(other) and not one.is_hung
  claim look_alike(one, other)
}

pub proof fn no_plan_tells_them_apart(one: Bell, other: Bell, ring: Ring, tone: Tone) {
  require look_alike(one, other) and one.plan == other.plan
  claim one.can_pencil(ring) == other.can_pencil(ring)
  claim one.planned_cents(tone) == other.planned_cents(tone)
  claim outcome(one) == outcome(other)
  claim plan_result(one) == plan_result(other)
  claim identical(score.planned(one), score.planned(other))

  prove every any_tone: Tone { one.planned_cents(any_tone) == other.planned_cents(any_tone) }
}
