// The notice that a player gets before an annulment costs them a prize, and their objection to it.
import json { Json }
import server/private_rows { Private }
import server/store
import ./effect { PrizeMove }
import ./incident { Signature }
import ./names { Remark }

pub type Verdict = upheld | overruled

pub data Ruling is Json { signed: Signature, verdict: Verdict, reason: Remark }

pub data Objection { at: Moment, statement: Private<Remark> }

pub data Notice {
  incident: Text,
  loss: PrizeMove,
  issued: Moment,
  deadline: Moment,
  objection: Objection? = none,
  ruling: Ruling? = none,
}

pub fn Notice.is_open(self, now: Moment) -> Bool { now < @deadline }

pub fn Notice.is_contested(self) -> Bool {
  @objection is not none and @ruling?.verdict != :overruled
}

pub Notice is store.Row {
  version = 2
  fn upgrade(take old: NoticeV1) -> Notice {
    Notice {
      incident: old.incident,
      loss: old.loss,
      issued: old.issued,
      deadline: old.deadline,
      objection: old.objection.map(it => Objection { at: it.at, statement: it.statement }),
      ruling: old.objection?.ruling,
    }
  }
}

// Earlier releases saved the ruling inside the objection.
data NoticeV1 {
  incident: Text,
  loss: PrizeMove,
  issued: Moment,
  deadline: Moment,
  objection: ObjectionV1? = none,
}

data ObjectionV1 { at: Moment, statement: Private<Remark>, ruling: Ruling? = none }

pub NoticeV1 is store.Row
