// Where a grant's shares stand. Other files can only change a Balance by the methods here, and none
// of those can lose a share or take back one that has vested.
import ./terms { ShareCount }
import ./weighting { Percent }

pub type Balance {
  pub readonly granted: ShareCount,
  pub readonly vested: ShareCount,
  pub readonly unvested: ShareCount,
  pub readonly forfeited: ShareCount,
}
  claim @vested + @unvested + @forfeited == @granted

pub fn Balance.new(granted: ShareCount) -> Balance {
  Balance { granted, vested: 0, unvested: granted, forfeited: 0 }
}

// Returns how many shares vested, which is fewer than were due if an early release has used up the
// last of them.
pub fn Balance.vest(edit self, due: Size) -> ShareCount {
  shares = min(due, @unvested)
  @unvested -= shares
  @vested += shares
  shares
}

// A part of the unvested shares, rounded down.
pub fn Balance.part(self, percent: Percent) -> ShareCount { @unvested * percent / 100 }

pub fn Balance.forfeit(edit self) {
  @forfeited += @unvested
  @unvested = 0
}
