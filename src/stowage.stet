// Which depot or van a bag was inside. A bag's stows are in the order that they were filed, and
// each overrules what earlier ones said about the time from its `since` on.
import ./cooling { Instant }

// From `since` until its next stow, a bag is inside this place, or inside nothing.
pub data Stow { inside: Int?, since: Instant }
