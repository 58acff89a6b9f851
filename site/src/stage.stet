// How far the work on a bell has got, judged only by what the player can see.
import ./bell { Bell, after_cut, tuning_of }
import ./casting { Ring, ring_count }
import ./laws { a_flat_tone_is_for_good, the_gauges_are_right }
import ./tones { Tone }

pub type Stage = fresh | trying | tuning | worn | at_risk | spoiled(List<Tone>) | naming | finished

pub fn stage(bell: Bell, chosen: Ring) -> Stage {
  spec is_spoiled = any tone: Tone { bell.tuning(tone) == :flat }
  claim (result is :spoiled(_)) == is_spoiled
  claim if result is :spoiled(tones) {
    every tone: Tone { tones.has(tone) == (bell.tuning(tone) == :flat) }
  }

  claim (result == :finished) == bell.is_finished()
  claim (result == :naming) == (bell.is_sweet() and not bell.is_finished())

  spec needs_cuts = not is_spoiled and not bell.is_sweet()
  claim (result == :worn) == (needs_cuts and not bell.can_cut(chosen))
  claim (result == :at_risk)
    == (needs_cuts and any tone: Tone { is_known_to_go_flat(bell, chosen, tone) })

  claim if result is :fresh | :trying | :tuning {
    (result == :fresh) == (every ring in 0..ring_count { bell.depths[ring] == 0 })
      and (result == :tuning) == (every ring in 0..ring_count { bell.depths[ring] > 0 })
  }

  flat = Tone.all.filter(tone => bell.tuning(tone) == :flat)
  if not flat.is_empty() { return :spoiled(flat) }
  if bell.is_finished() { return :finished }
  if bell.is_sweet() { return :naming }
  if not bell.can_cut(chosen) { return :worn }
  if not tones_at_risk(bell, chosen).is_empty() { return :at_risk }
  if bell.cut_count() == 0 { return :fresh }
  if bell.untried_count() > 0 { :trying } else { :tuning }
}

// The tones that the notebook shows would be flat after one more cut from this ring.
pub fn tones_at_risk(bell: Bell, ring: Ring) -> List<Tone> {
  claim every tone: Tone { result.has(tone) == is_known_to_go_flat(bell, ring, tone) } by {
    if bell.can_cut(ring) { the_gauges_are_right(bell, ring, tone) }
  }

  Tone.all.filter(
    tone => bell.forecast(ring, tone) is some(cents)
      and tuning_of(cents, bell.mold.tolerance) == :flat
  )
}

// Whether this ring has been tried, and really cutting it again would leave this tone flat.
pub spec fn is_known_to_go_flat(bell: Bell, ring: Ring, tone: Tone) -> Bool {
  bell.depths[ring] > 0
    and bell.can_cut(ring)
    and after_cut(bell, ring).cents(tone) < -bell.mold.tolerance
}

// A warning never scares the player off a cut that could have led to a sweet chord.
pub proof fn no_warning_is_a_false_alarm(bell: Bell, ring: Ring, tone: Tone) {
  require tones_at_risk(bell, ring).has(tone)
  claim not after_cut(bell, ring).can_end_within(bell.mold.tolerance)

  a_flat_tone_is_for_good(after_cut(bell, ring), tone)
}
