// How far a window has got with the backup, which decides whether it shows its bells and the
// notice.

// After a crash the save may be behind its backup, so a window starts by looking for that, and
// shows no bell meanwhile. Once it's showing them, any standing can go with any notice.
pub type Progress = looking(refusals: Int) | showing(Standing, Notice)

// Bells stand in for the player's latest until they've been checked against the backup, and again
// once the save is lost.
pub type Standing = standing_in | checked

// The notice is needed while the backup is refused or overdue.
pub type Notice = unneeded | shown | dismissed

pub type Event = answered | refused | overdue | save_lost | notice_dismissed

// A browser that won't give the backup mustn't stop the game.
const refusals_before_showing = 3

pub fn Progress.after(self, event: Event) -> Progress {
  // Bells that have been shown aren't hidden again, and a backup that's overdue holds nothing up.
  claim if @shows_bells() or event is :answered | :overdue { result.shows_bells() }

  // Only an answer from the backup checks the bells, and only a lost save undoes that.
  claim result.standing() == match event {
    :answered => :checked
    :save_lost => :standing_in
    else => @standing()
  }

  // A player who's shown bells while the backup is withheld is told, unless they've dismissed that.
  claim if event is :refused | :overdue and result.shows_bells() {
    result.shows_notice() or self is :showing(_, :dismissed)
  }

  match (self, event) {
    (_, :answered) => :showing(:checked, :unneeded)
    (:looking(refusals), :refused) if refusals + 1 < refusals_before_showing =>
      :looking(refusals + 1)
    (:looking(_), :refused | :overdue) => :showing(:standing_in, :shown)
    (:showing(standing, :unneeded), :refused | :overdue) => :showing(standing, :shown)
    (:showing(standing, :shown), :notice_dismissed) => :showing(standing, :dismissed)
    (:showing(_, notice), :save_lost) => :showing(:standing_in, notice)
    else => self
  }
}

pub fn Progress.shows_bells(self) -> Bool { self is :showing(_, _) }

pub fn Progress.standing(self) -> Standing {
  if self is :showing(standing, _) { standing } else { :standing_in }
}

pub fn Progress.shows_notice(self) -> Bool { self is :showing(_, :shown) }
