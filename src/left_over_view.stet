// How left-over objections are shown. An effect names each one's player, and a notice doesn't,
// since all of its own are from its player.
import json { Json }
import ./access { Viewer }
import ./names { Remark }
import ./notice { Notice, Ruling }
import ./state { State }

// These stay two records, since the store ends a page by its items' size in memory. A `player` that
// was left out of the JSON would still end a long page of notices sooner.
pub data OnNotice is Json { notice: Text, statement: Remark, ruling: Ruling? }
pub data InEffect is Json { notice: Text, player: Text, statement: Remark, ruling: Ruling? }

pub fn on_notice(state: State, viewer: Viewer, ids: [Text]) -> List<OnNotice> {
  state.notices.get_all(ids).filter_map(((id, given)) => show(viewer, id, given))
}

pub fn in_effect(state: State, viewer: Viewer, ids: [Text]) -> List<InEffect> {
  state.notices.get_all(ids).filter_map(((id, given)) => {
    OnNotice { notice, statement, ruling } = try show(viewer, id, given)
    InEffect { notice, player: given.loss.player, statement, ruling }
  })
}

// Returns none unless the notice has an objection that the viewer may read.
fn show(viewer: Viewer, id: Str, given: Notice) -> OnNotice? {
  statement = try viewer.read(try given.objection?.statement)
  OnNotice { notice: id, statement, ruling: given.ruling }
}
