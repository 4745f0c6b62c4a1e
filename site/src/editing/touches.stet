// How things stood before the fingers that are now on sliders. A second finger settles the first's
// gesture, but an interruption cancels both, so it has to take back that step too.
import ../rules/design { Design }
import ./steps { Steps }

pub data Snapshot { design: Design, steps: Steps }

pub var untouched: Snapshot? = none

// Only the first finger finds things untouched.
pub fn note_landing(design: Design, steps: Steps) {
  if @untouched is none { @untouched = Snapshot { design, steps } }
}

// An earlier finger has finished, so its change is no longer one to put back.
pub fn note_lifting(design: Design, steps: Steps) {
  if @untouched is not none { @untouched = Snapshot { design, steps } }
}

pub fn forget() { @untouched = none }
