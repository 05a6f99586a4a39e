// The record of a season's end. A season that's still open has none.
import error
import json { Json }
import ./incident { Signature }

// `awarded` makes the season final. The awards aren't saved, since they follow from the standings,
// which can't change from then on.
pub data Closing { signed: Signature, requests_until: Moment, awarded: Signature? = none }

pub type Status = open | closed | final
pub Status is Json

// An award shows that the deadline has passed, even if the clock has since been set back.
pub fn Closing.takes_requests(self, now: Moment) -> Bool {
  now < @requests_until and @awarded is none
}

pub fn season_closed() -> error.Error {
  error.conflict("That season's play has ended.", code: "season_closed")
}

pub fn season_final() -> error.Error {
  error.conflict("That season's awards are final.", code: "season_final")
}
