// The roles, and what each may do. An account has at most one, so staff never act as players.
import json { Json }
import ./names { PlayerId }

pub table Seniority | level: Int {
  lead              | 1
  manager           | 2
  director          | 3
}

pub Seniority is Json

// `game` is the game's own backend.
pub type Role = player(PlayerId) | game | support | engineer | approver(Seniority)
pub Role is Json

pub type Action =
  | see_ladder
  | link_player
  | report_matches
  | review  // see every request and incident
  | group_requests
  | confirm
  | approve(Seniority)
  | annul  // carry out what has been approved
  | reject
  | see_notices  // every player's, which the game passes on to them
  | rule_on_objection
  | close_season
  | award

pub table may(role: Role, action: Action) -> Bool {
  _                                     | :see_ladder                        => true
  :game                                 | :link_player or :report_matches or :see_notices => true
  :support or :engineer or :approver(_) | :review or :reject or :see_notices => true
  :support                              | :group_requests                    => true
  :support or :approver(_)              | :annul                             => true
  :engineer                             | :confirm                           => true
  :approver(held)                       | :approve(needed)                   => held.level >= needed.level
  :approver(:director)                  | :rule_on_objection or :award       => true
  :game or :approver(:director)         | :close_season                      => true
  _                                     | _                                  => false
}

// The store's rules ask `may` too, so these guard against a slip in the table.
claim every role: Role { may(role, :confirm) == (role is :engineer) }
claim every role: Role { may(role, :link_player) == (role is :game) }
claim every role: Role { may(role, :group_requests) == (role is :support) }
claim every role: Role { may(role, :annul) == (role is :support | :approver(_)) }
claim every role: Role { may(role, :reject) == (role is not :player(_) | :game) }

claim every role: Role, needed: Seniority {
  may(role, :approve(needed)) == (role is :approver(held) and held.level >= needed.level)
}

claim Seniority.lead.level < Seniority.manager.level < Seniority.director.level
