// How far the work on a bell has got, judged only by what the player can see.
import ./bell { Bell, tuning_of }
import ./casting { Ring }
import ./tones { Tone }

pub type Stage =
  | fresh
  | trying
  | tuning
  | worn
  | at_risk(List<Tone>)
  | spoiled(List<Tone>)
  | naming
  | finished

pub fn stage(bell: Bell, chosen: Ring) -> Stage {
  flat = Tone.all.filter(tone => bell.tuning(tone) == :flat)
  if not flat.is_empty() { return :spoiled(flat) }
  if bell.is_finished() { return :finished }
  if bell.is_sweet() { return :naming }
  if not bell.can_cut(chosen) { return :worn }

  endangered = tones_at_risk(bell, chosen)
  if not endangered.is_empty() { return :at_risk(endangered) }
  if bell.cut_count() == 0 { return :fresh }
  if bell.untried_count() > 0 { :trying } else { :tuning }
}

// The tones that the notebook shows would be flat after one more cut from this ring.
pub fn tones_at_risk(bell: Bell, ring: Ring) -> List<Tone> {
  Tone.all.filter(
    tone => bell.forecast(ring, tone) is some(cents)
      and tuning_of(cents, bell.mold.tolerance) == :flat
  )
}
