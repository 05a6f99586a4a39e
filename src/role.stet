// The roles, and what each may do. An account has at most one, so staff never act as players.
import json { Json }
import ./names { PlayerId }

pub table Seniority | level: Int {
  lead              | 1
  manager           | 2
  director          | 3
}

pub Seniority is Json

// `game` is the game's own backend.
pub type Role = player(PlayerId) | game | support | engineer | approver(Seniority)
pub Role is Json

pub type Action =
  | see_ladder
  | link_player
  | report_matches
  | review  // see every request and incident
  | group_requests
  | confirm
  | approve(Seniority)
  | reject

pub table may(role: Role, action: Action) -> Bool {
  _                                     | :see_ladder                     => true
  :game                                 | :link_player or :report_matches => true
  :support or :engineer or :approver(_) | :review or :reject              => true
  :support                              | :group_requests                 => true
  :engineer                             | :confirm                        => true
  :approver(held)                       | :approve(needed)                => held.level >= needed.level
  _                                     | _                               => false
}
