fn after_all(events: [Event]) -> Progress {
  var progress = Progress.looking(0)
  for event in events { progress = progress.after(event) }
  progress
}

test "a window shows its bells at an answer, at the third refusal, or once the backup is overdue" {
  expect after_all([:refused, :save_lost, :refused]) == :looking(2)
  expect after_all([:refused, :refused, :answered]) == :showing(:checked, :unneeded)
  expect after_all([:refused, :refused, :refused]) == :showing(:standing_in, :shown)
  expect after_all([:overdue]) == :showing(:standing_in, :shown)
}

test "a dismissed notice stays away until the backup has answered and is withheld again" {
  expect after_all([:overdue, :notice_dismissed, :refused, :save_lost, :overdue])
    == :showing(:standing_in, :dismissed)
  expect after_all([:overdue, :notice_dismissed, :answered, :refused]) == :showing(:checked, :shown)
}

test "a lost save leaves the bells standing in, and gives no notice" {
  expect after_all([:answered, :save_lost]) == :showing(:standing_in, :unneeded)
}
