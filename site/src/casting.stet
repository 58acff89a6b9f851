// What the player can't see in a bell: how much spare metal each ring has, and what that does to
// the tones. Pitch is in whole cents, which are hundredths of a semitone, so nothing is rounded.
import json { Json }
import ./tones { Tone, tone_count }

pub const ring_count = 8

// The most cuts that a ring can take. It's the same for every ring, so it gives nothing away.
pub const max_depth = 8

// Rings count from the crown down to the lip. The page numbers them from 1.
pub type Ring = Int where 0 <= it < ring_count

// How many cuts a ring has had.
pub type Depth = Int where 0 <= it <= max_depth

// How many cuts each ring has had, since the bell was cast.
pub type Depths = [Depth; ring_count]

// The steps of metal that were added to a ring of the tuned bell. There's always one for a trial.
pub type Spare = Int where 1 <= it <= max_depth

// The cents by which one cut lowers a tone, from the ring that governs it and from any other.
pub type Lead = Int where 14 <= it <= 22
pub type Pull = Int where 0 <= it <= 12

// How one tone responds to each ring. The governor's own entry in `pulls` isn't used.
pub data Response { governor: Ring, lead: Lead, pulls: [Pull; ring_count] }

pub data Casting { spare: [Spare; ring_count], responses: [Response; tone_count] }

pub Response is Json
pub Casting is Json

pub fn Casting.governor(self, tone: Tone) -> Ring {
  // A tone's governor moves it further than any other ring does, so there's never a tie.
  claim every ring in 0..ring_count { ring == result or @drop(ring, tone) < @drop(result, tone) }

  @responses[Int(tone)].governor
}

// The cents by which one cut from this ring lowers this tone.
pub fn Casting.drop(self, ring: Ring, tone: Tone) -> Int {
  claim result >= 0

  response = @responses[Int(tone)]
  if ring == response.governor { response.lead } else { response.pulls[ring] }
}

// The cents by which a tone is sharp once the rings are cut to these depths. Flat is negative.
pub fn Casting.sharpness(self, depths: Depths, tone: Tone) -> Int {
  var cents = 0
  for ring in 0..ring_count { cents += (@spare[ring] - depths[ring]) * @drop(ring, tone) }
  cents
}
