// The record of a season's end. A season that's still open has none.
import error
import json { Json }
import ./incident { Signature }

pub data Closing { signed: Signature, requests_until: Moment }

pub type Status = open | closed
pub Status is Json

pub fn Closing.takes_requests(self, now: Moment) -> Bool { now < @requests_until }

pub fn season_closed() -> error.Error {
  error.conflict("That season's play has ended.", code: "season_closed")
}
