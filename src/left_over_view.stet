// How left-over objections are shown. An effect names each one's player, and a notice doesn't,
// since all of its own are from its player.
import format { Flat }
import json { Json }
import ./access { Viewer }
import ./names { Remark }
import ./notice { Notice, Ruling }
import ./state { State }

// An optional `player` would take room even as none, and so end a long page of notices sooner.
pub data LeftOverView<Who> { notice: Text, who: Flat<Who>, statement: Remark, ruling: Ruling? }
pub LeftOverView<Who: Json> is Json

pub data Named is Json { player: Text }
pub data Unnamed is Json {}

// The objections to these notices that the viewer may read.
pub fn list<Who: Owned>(
  state: State,
  viewer: Viewer,
  ids: [Text],
  who: pure fn(Notice) -> Who,
) -> List<LeftOverView<Who>> {
  state.notices.get_all(ids).filter_map(((notice, given)) => {
    statement = try viewer.read(try given.objection?.statement)
    LeftOverView { notice, who: Flat(who(given)), statement, ruling: given.ruling }
  })
}
