// A bell for tests, small enough to work out by hand. Rings are numbered here as on the page.
//
//   ring  spare   hum  prime  tierce  quint  nominal
//     1     2      .     16      .      3      .
//     2     1      2      .      .      .      4
//     3     3      .      .     14      .      1
//     4     2     20      4      .      .      .
//     5     1      .      3      1      .      .
//     6     2      .      .      2      .     22
//     7     1      1      .      .      2      .
//     8     3      3      .      .     18      .
//   fresh         52     43     47     62     51
import ./bell { Bell }
import ./casting { Casting, Response }
import ./molds { Mold }

pub const sample_casting = Casting {
  spare: [2, 1, 3, 2, 1, 2, 1, 3],
  responses: [
    Response { governor: 3, lead: 20, pulls: [0, 2, 0, 0, 0, 0, 1, 3] },
    Response { governor: 0, lead: 16, pulls: [0, 0, 0, 4, 3, 0, 0, 0] },
    Response { governor: 2, lead: 14, pulls: [0, 0, 0, 0, 1, 2, 0, 0] },
    Response { governor: 7, lead: 18, pulls: [3, 0, 0, 0, 0, 0, 2, 0] },
    Response { governor: 5, lead: 22, pulls: [0, 4, 1, 0, 0, 0, 0, 0] },
  ],
}

pub const trial_cuts: List<Int> = [1, 2, 3, 4, 5, 6, 7, 8]
pub const good_plan: List<Int> = [1, 3, 3, 4, 6, 8, 8]
pub const true_cuts: List<Int> = trial_cuts + good_plan

// These leave it sweet, at +3 +3 +1 +2 +4, and a cut each from rings 2, 5 and 7 short of true.
pub const nearly_there: List<Int> = [1, 1, 3, 3, 3, 4, 4, 6, 6, 8, 8, 8]

// The sample bell after cuts from the rings with these numbers, and with those of `plan` pencilled.
pub fn sample(
  numbers: [Int],
  mold: Mold = :wren,
  casting: Casting = sample_casting,
  plan: [Int] = [],
) -> Bell {
  var bell = Bell(mold, casting)
  for number in numbers { _ = bell.cut(number - 1) }
  for number in plan { _ = bell.pencil(number - 1) }
  bell
}
