// The notice that a player gets before an annulment costs them a prize, and their objection to it.
import json { Json }
import server/private_rows { Private }
import ./effect { PrizeMove }
import ./incident { Signature }
import ./names { Remark }

pub type Verdict = upheld | overruled

pub data Ruling is Json { signed: Signature, verdict: Verdict, reason: Remark }

pub data Objection { at: Moment, statement: Private<Remark>, ruling: Ruling? = none }

pub data Notice {
  incident: Text,
  loss: PrizeMove,
  issued: Moment,
  deadline: Moment,
  objection: Objection? = none,
}

pub fn Notice.is_open(self, now: Moment) -> Bool { now < @deadline }

pub fn Notice.is_contested(self) -> Bool {
  @objection is some(objection) and objection.ruling?.verdict != :overruled
}
