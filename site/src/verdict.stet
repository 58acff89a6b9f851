// How a bell is judged when it's hung.
import ./bell { Bell }
import ./tones { Tone, tone_count }

pub data Verdict { is_sweet: Bool, is_true: Bool, rightly_named: Int }

pub spec fn is_rightly_named(bell: Bell, tone: Tone) -> Bool {
  bell.guess(tone) is some(ring) and bell.moves_most(ring, tone)
}

// There's no verdict until the bell is hung, so the names can't be found by trying each in turn.
pub fn judge(bell: Bell) -> Verdict? {
  claim (result is none) == not bell.is_hung
  claim if result is some(verdict) {
    verdict.is_sweet == bell.is_sweet()
      and verdict.is_true == bell.is_true()
      and verdict.rightly_named == Tone.all.count(tone => is_rightly_named(bell, tone))
      and verdict.is_all_named() == every tone: Tone { is_rightly_named(bell, tone) }
  }

  if not bell.is_hung { return none }
  Verdict {
    is_sweet: bell.is_sweet(),
    is_true: bell.is_true(),
    rightly_named: Tone.all.count(tone => bell.guess(tone) == bell.answer(tone)),
  }
}

pub fn Verdict.is_all_named(self) -> Bool { @rightly_named == tone_count }

pub fn Verdict.stars(self) -> Int { Int(@is_sweet) + Int(@is_all_named()) + Int(@is_true) }
