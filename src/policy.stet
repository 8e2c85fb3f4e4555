// What an application declares about its tickets and its evidence.

import ./tally { HalfLife }

pub data Policy {
  // An outcome's weight halves in this time. With none, evidence never fades.
  half_life: HalfLife?,
}
