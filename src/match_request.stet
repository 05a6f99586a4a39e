// A player's request to have one of their matches thrown out.
import server/private_rows { Private }
import ./names { PlayerId, Remark, SeasonId }

pub data MatchRequest {
  season: SeasonId,
  match_number: Int,
  player: PlayerId,
  filed: Moment,
  reason: Private<Remark>,
  incident: Text? = none,
}
