// A bell on the lathe. Its casting is private, so the page can show only what the player has found.
import json { Json }
import ./casting { Casting, Depth, Depths, Ring, max_depth, ring_count }
import ./molds { Mold }
import ./tones { Tone, tone_count }

pub type Tuning = sharp | sweet | flat

// How many cuts one move takes from each ring. Adding them to a bell's depths gives its new depths.
pub type Cuts = [Depth; ring_count]

const no_cuts: Cuts = [0; ring_count]

// All that's in pencil, which is all that an Undo can change.
pub data Marks { plan: Cuts, guesses: [Ring?; tone_count] }

// `plan` has the cuts that are only pencilled in.
//
// The latest cuts are saved in two fields, and read by `latest_cuts`. `last_plan` could hold a
// single cut too, but `last_cut` is all that a build from before the pencil writes or reads, and
// such a build may share the save. So a single cut goes there, a plan's go in `last_plan`, and each
// empties the other.
pub type Bell {
  pub readonly mold: Mold,
  casting: Casting,
  pub readonly depths: Depths = [0; ring_count],
  pub readonly last_cut: Ring? = none,
  pub readonly guesses: [Ring?; tone_count] = [none; tone_count],
  pub readonly is_hung: Bool = false,
  pub readonly plan: Cuts = no_cuts,
  pub readonly last_plan: Cuts = no_cuts,
}
  // A plan can always be cut, and has no ring whose figures are still a secret.
  claim every ring in 0..ring_count {
    @depths[ring] + @plan[ring] <= max_depth
      and (@plan[ring] == 0 or (@depths[ring] > 0 and not @is_hung))
  }

pub Bell is Json

pub fn Bell.new(mold: Mold, take casting: Casting) -> Bell {
  claim result.mold == mold and result.cast_as() == casting and result.is_fresh()

  Bell { mold, casting }
}

// For proofs alone, since the page mustn't see it.
pub spec fn Bell.cast_as(self) -> Casting { @casting }

pub spec fn Bell.is_fresh(self) -> Bool {
  not @is_hung
    and (every ring in 0..ring_count { @depths[ring] == 0 and @plan[ring] == 0 })
    and (every tone: Tone { @guess(tone) is none })
}

// How sharp a tone is, in cents.
pub fn Bell.cents(self, tone: Tone) -> Int { @casting.sharpness(@depths, tone) }

pub fn Bell.fresh_cents(self, tone: Tone) -> Int { @casting.sharpness([0; ring_count], tone) }

pub fn tuning_of(cents: Int, tolerance: Int) -> Tuning {
  if cents > tolerance { :sharp } else if cents < -tolerance { :flat } else { :sweet }
}

pub fn Bell.tuning(self, tone: Tone) -> Tuning {
  claim (result == :sharp) == (@cents(tone) > @mold.tolerance)
  claim (result == :flat) == (@cents(tone) < -@mold.tolerance)

  tuning_of(@cents(tone), @mold.tolerance)
}

pub fn Bell.is_sweet(self) -> Bool {
  claim result == every tone: Tone { -@mold.tolerance <= @cents(tone) <= @mold.tolerance }

  Tone.all.all(tone => @tuning(tone) == :sweet)
}

pub fn Bell.is_true(self) -> Bool {
  claim result == every tone: Tone { @cents(tone) == 0 }

  Tone.all.all(tone => @cents(tone) == 0)
}

// For proofs alone, which may know a ring's figures before it's been cut.
pub spec fn Bell.drop(self, ring: Ring, tone: Tone) -> Int { @casting.drop(ring, tone) }

pub spec fn Bell.moves_most(self, ring: Ring, tone: Tone) -> Bool {
  every other in 0..ring_count { other == ring or @drop(other, tone) < @drop(ring, tone) }
}

pub spec fn Bell.cents_at(self, depths: Depths, tone: Tone) -> Int {
  @casting.sharpness(depths, tone)
}

// Whether cutting on to these depths would leave every tone within this many cents of true.
pub spec fn Bell.ends_within(self, depths: Depths, margin: Int) -> Bool {
  (every ring in 0..ring_count { depths[ring] >= @depths[ring] })
    and (every tone: Tone { -margin <= @cents_at(depths, tone) <= margin })
}

pub spec fn Bell.can_end_within(self, margin: Int) -> Bool {
  any depths: Depths { @ends_within(depths, margin) }
}

pub fn Bell.cut_count(self) -> Int { @depths.sum(depth => Int(depth)) }

pub fn Bell.untried_count(self) -> Int { @depths.count(depth => depth == 0) }

pub fn Bell.can_cut(self, ring: Ring) -> Bool { not @is_hung and @depths[ring] < max_depth }

// Takes one whole step from one ring. Returns false, and takes nothing, if it can't be cut.
pub fn Bell.cut(edit self, ring: Ring) -> Bool {
  claim result == (not old @is_hung and old @depths[ring] < max_depth)
  claim every other in 0..ring_count {
    @depths[other] == old @depths[other] + Int(result and other == ring)
  }

  // It uses up one of that ring's pencilled cuts, if there are any.
  claim every other in 0..ring_count {
    @plan[other] == max(0, old @plan[other] - Int(result and other == ring))
  }

  claim @last_cut == if result { some(ring) } else { old @last_cut }
  claim identical(self, Bell {
    ..old self,
    depths: @depths,
    last_cut: @last_cut,
    plan: @plan,
    last_plan: @last_plan,
  })

  if not @can_cut(ring) { return false }
  if @plan[ring] > 0 { @plan[ring] -= 1 }
  @depths[ring] += 1
  @last_cut = ring
  @last_plan = no_cuts
  true
}

// A copy of the bell after one more cut, for the founder to imagine and for claims to speak of.
pub fn after_cut(take bell: Bell, ring: Ring) -> Bell {
  claim every tone: Tone {
    (old bell).cents(tone) - result.cents(tone)
      == if (old bell).can_cut(ring) { (old bell).drop(ring, tone) } else { 0 }
  }

  _ = bell.cut(ring)
  bell
}

// How far a cut from this ring lowers this tone, which is only known once the ring has been cut.
pub fn Bell.measured(self, ring: Ring, tone: Tone) -> Int? {
  claim (result is none) == (@depths[ring] == 0)
  claim if result is some(cents) { cents == @drop(ring, tone) }

  if @depths[ring] == 0 { return none }
  @casting.drop(ring, tone)
}

// How far these cuts lower a tone, going by the notebook. An uncut ring has no figure to add.
fn Bell.measured_fall(self, cuts: Cuts, tone: Tone) -> Int {
  claim result >= 0

  var cents = 0
  for ring in 0..ring_count {
    if @measured(ring, tone) is some(drop) { cents += cuts[ring] * drop }
  }

  cents
}

// If the cuts are all from tried rings, the notebook tells just where they'd leave a tone.
proof fn the_fall_adds_up(bell: Bell, cuts: Cuts, depths: Depths, tone: Tone) {
  require every ring in 0..ring_count {
    depths[ring] == bell.depths[ring] + cuts[ring] and (cuts[ring] == 0 or bell.depths[ring] > 0)
  }

  claim bell.cents_at(depths, tone) == bell.cents(tone) - bell.measured_fall(cuts, tone)
}

// The latest cut, or the whole of the latest plan.
fn Bell.latest_cuts(self) -> Cuts {
  ring = @last_cut else return @last_plan
  var cuts = no_cuts
  cuts[ring] = 1
  cuts
}

// How far the latest cuts lowered this tone.
pub fn Bell.last_fall(self, tone: Tone) -> Int {
  claim if @last_cut is some(ring) and @depths[ring] > 0 { result == @drop(ring, tone) }

  @measured_fall(@latest_cuts(), tone)
}

// Where one more cut would leave a tone, if the ring has been measured and can still be cut.
pub fn Bell.forecast(self, ring: Ring, tone: Tone) -> Int? {
  claim (result is none) == (@depths[ring] == 0 or not @can_cut(ring))

  if not @can_cut(ring) { return none }
  @cents(tone) - (try @measured(ring, tone))
}

pub fn Bell.pencilled_count(self) -> Int { @plan.sum(cuts => Int(cuts)) }

pub fn Bell.has_plan(self) -> Bool {
  claim result == any ring in 0..ring_count { @plan[ring] > 0 }

  @pencilled_count() > 0
}

pub fn Bell.can_pencil(self, ring: Ring) -> Bool {
  not @is_hung and @depths[ring] > 0 and @depths[ring] + @plan[ring] < max_depth
}

// Adds one cut to the plan. Returns false, and changes nothing, if the ring can't be pencilled.
pub fn Bell.pencil(edit self, ring: Ring) -> Bool {
  claim result == old @can_pencil(ring)
  claim every other in 0..ring_count {
    @plan[other] == old @plan[other] + Int(result and other == ring)
  }

  claim identical(self, Bell { ..old self, plan: @plan })

  if not @can_pencil(ring) { return false }
  @plan[ring] += 1
  true
}

// Takes one cut out of the plan. Returns false if it has none from this ring.
pub fn Bell.rub_out(edit self, ring: Ring) -> Bool {
  claim result == (old @plan[ring] > 0)
  claim every other in 0..ring_count {
    @plan[other] == old @plan[other] - Int(result and other == ring)
  }

  claim identical(self, Bell { ..old self, plan: @plan })

  if @plan[ring] == 0 { return false }
  @plan[ring] -= 1
  true
}

// Returns false if the plan was empty already.
pub fn Bell.rub_out_plan(edit self) -> Bool {
  claim result == old @has_plan()
  claim identical(self, Bell { ..old self, plan: no_cuts })

  if not @has_plan() { return false }
  @plan = no_cuts
  true
}

// Whether the two differ in nothing but their plans.
pub fn Bell.is_same_but_for_plan(self, other: Bell) -> Bool {
  Bell { ..self, plan: no_cuts } == Bell { ..other, plan: no_cuts }
}

pub fn Bell.is_cast_like(self, other: Bell) -> Bool {
  claim result == (@cast_as() == other.cast_as())

  @casting == other.casting
}

// Where the whole plan would leave a tone.
pub fn Bell.planned_cents(self, tone: Tone) -> Int { @cents(tone) - @measured_fall(@plan, tone) }

pub fn Bell.planned_tuning(self, tone: Tone) -> Tuning {
  tuning_of(@planned_cents(tone), @mold.tolerance)
}

// Takes every pencilled cut at once. Returns false, and takes nothing, if there are none.
pub fn Bell.cut_plan(edit self) -> Bool {
  claim result == old @has_plan()
  claim result or identical(self, old self)
  claim if result { @last_cut is none and @last_plan == old @plan }
  claim every ring in 0..ring_count {
    @depths[ring] == old @depths[ring] + old @plan[ring] and @plan[ring] == 0
  }

  claim every tone: Tone { @cents(tone) == old @planned_cents(tone) <= old @cents(tone) } by {
    the_fall_adds_up(old self, old @plan, @depths, tone)
  }

  claim identical(self, Bell {
    ..old self,
    depths: @depths,
    last_cut: @last_cut,
    plan: @plan,
    last_plan: @last_plan,
  })

  if not @has_plan() { return false }
  @last_cut = none
  @last_plan = replace(edit @plan, no_cuts)
  for ring in 0..ring_count { @depths[ring] += @last_plan[ring] }
  true
}

// The ring that the player says governs this tone.
pub fn Bell.guess(self, tone: Tone) -> Ring? { @guesses[Int(tone)] }

// Sets or rubs out one tone's name. Returns false, and changes nothing, if the bell is hung.
pub fn Bell.name(edit self, tone: Tone, ring: Ring?) -> Bool {
  claim result == not old @is_hung
  claim every other: Tone {
    @guess(other) == if result and other == tone { ring } else { old @guess(other) }
  }

  claim identical(self, Bell { ..old self, guesses: @guesses })

  if @is_hung { return false }
  @guesses[Int(tone)] = ring
  true
}

pub fn Bell.marks(self) -> Marks { Marks { plan: @plan, guesses: @guesses } }

// An earlier plan may no longer fit, if metal has gone since.
pub fn Bell.can_restore(self, marks: Marks) -> Bool {
  claim result
    == (not @is_hung and every ring in 0..ring_count {
      marks.plan[ring] == 0 or (@depths[ring] > 0 and @depths[ring] + marks.plan[ring] <= max_depth)
    })

  for ring, cuts in marks.plan {
    if cuts > 0 and (@depths[ring] == 0 or @depths[ring] + cuts > max_depth) { return false }
  }

  not @is_hung
}

// Puts back an earlier plan and names. Returns false, and changes nothing, if they don't fit.
pub fn Bell.restore(edit self, marks: Marks) -> Bool {
  claim result == old @can_restore(marks)
  claim @marks() == if result { marks } else { old @marks() }
  claim identical(self, Bell { ..old self, plan: @plan, guesses: @guesses })

  if not @can_restore(marks) { return false }
  @plan = marks.plan
  @guesses = marks.guesses
  true
}

pub fn Bell.unnamed_count(self) -> Int {
  claim result == Tone.all.count(tone => @guess(tone) is none)

  @guesses.count(guess => guess is none)
}

pub fn Bell.is_finished(self) -> Bool {
  claim result == (@is_sweet() and every tone: Tone { @guess(tone) is not none })

  @is_sweet() and @unnamed_count() == 0
}

pub fn Bell.hang(edit self) -> Bool {
  claim result == not old @is_hung
  claim identical(self, Bell { ..old self, is_hung: true, plan: no_cuts })

  if @is_hung { return false }
  @plan = no_cuts
  @is_hung = true
  true
}

// The ring that really governs this tone, which is a secret until the bell is hung.
pub fn Bell.answer(self, tone: Tone) -> Ring? {
  claim (result is none) == not @is_hung
  claim if result is some(ring) { @moves_most(ring, tone) }

  if @is_hung { @casting.governor(tone) } else { none }
}

// The steps of metal that were added to this ring, which are a secret until then too.
pub fn Bell.spare(self, ring: Ring) -> Int? {
  claim (result is none) == not @is_hung
  claim if result is some(steps) { steps == @cast_as().spare[ring] }

  if @is_hung { @casting.spare[ring] } else { none }
}
