// The notice that a player gets before an annulment costs them a prize, and their objection to it.
import json { Json }
import server/private_rows { Private }
import server/store
import ./effect { PrizeMove }
import ./incident { Signature }
import ./names { Remark }

pub type Verdict = upheld | overruled

// `left_over` has the notices whose objections were left over when it was given. Times couldn't
// tell which those were, since two changes may share one, and the clock may be set back.
pub data Ruling { signed: Signature, verdict: Verdict, reason: Remark, left_over: List<Text> = [] }
pub Ruling is Json { skip left_over }
pub Ruling is store.Row

pub data Objection { at: Moment, statement: Private<Remark> }

pub data Notice {
  incident: Text,
  loss: PrizeMove,
  issued: Moment,
  deadline: Moment,
  objection: Objection? = none,
  ruling: Ruling? = none,
}

pub fn Notice.is_open(self, now: Moment) -> Bool { now < @deadline }

pub fn Notice.is_contested(self) -> Bool {
  @objection is not none and @ruling?.verdict != :overruled
}

// Whether the ruling on this notice answers the objection that was left over on another.
pub fn Notice.overrules(self, other_id: Str) -> Bool {
  @ruling is some(ruling) and ruling.verdict is :overruled and ruling.left_over.has(other_id)
}

pub Notice is store.Row {
  version = 2
  fn upgrade(take old: NoticeV1) -> Notice {
    Notice {
      incident: old.incident,
      loss: old.loss,
      issued: old.issued,
      deadline: old.deadline,
      objection: old.objection.map(it => Objection { at: it.at, statement: it.statement }),
      ruling: old.objection?.ruling,
    }
  }
}

// Earlier releases saved the ruling inside the objection.
data NoticeV1 {
  incident: Text,
  loss: PrizeMove,
  issued: Moment,
  deadline: Moment,
  objection: ObjectionV1? = none,
}

data ObjectionV1 { at: Moment, statement: Private<Remark>, ruling: Ruling? = none }

pub NoticeV1 is store.Row
