// Helpers for the scenes: single calls to the server, and ways to read its replies.
// An incident or a notice is passed as its path, and the season is "s1" unless another is named.
import json
import time
import server/scenarios { Reply, TestClient, anonymous, as_user, kill, start, wait }
import ../awards { Award }
import ../incident { Fault }
import ../ladder { Match }
import ../role { Role }

// ---- Replies

// The code of a 403.
pub fn forbidden(reply: Reply) -> Text {
  expect reply.status() == 403
  reply.text_at("error")
}

// The code of a 409.
pub fn conflict(reply: Reply) -> Text {
  expect reply.status() == 409
  reply.text_at("error")
}

// The names in the object at that path, as in "signed, reason".
pub fn fields_of(reply: Reply, path: Str) -> Text {
  json.decode<Map<Text, json.RawJson>>(reply.json_at(path)).keys().join(", ")
}

// ---- Restarts and time

pub fn kill_and_restart() {
  kill()
  start([])
}

// The server's times are in whole milliseconds.
pub fn wait_until(moment: Moment) {
  wait(1ms * (moment.ms() - Clock.now().ms()))
  expect Clock.now().ms() == moment.ms()
}

// ---- Accounts

pub data Account { id: Text, client: TestClient }

pub fn send_login(path: Str, name: Str) -> Reply {
  anonymous().post(path, "name={name}&password={name}+password", :form)
}

pub fn log_in(name: Str) -> TestClient { as_user(name).with_login(send_login("/login", name)) }

pub fn sign_up(name: Str) -> Account {
  joined = send_login("/join", name)
  Account { id: joined.text_at("id"), client: as_user(name).with_login(joined) }
}

pub fn grant(granter: TestClient, id: Str, granted: Role) -> Reply {
  granter.put("/members/{id}/role", json.object().put("role", granted).finish())
}

// Signs someone up, and has the admin give them that role.
pub fn member(name: Str, held: Role) -> TestClient {
  account = sign_up(name)
  expect grant(log_in("root"), account.id, held).status() == 200
  account.client
}

// ---- The ladder

pub fn report(game: TestClient, matches: List<Match>, season_id: Str = "s1") -> Reply {
  game.post("/seasons/{season_id}/matches", json.object().put("matches", matches).finish())
}

pub fn rating_of(client: TestClient, player: Str) -> Int {
  client.get("/seasons/s1/standings/{player}").int_at("rating")
}

// Writes each item's player and prize, as in "ann 1, cy null".
pub fn prizes_in(reply: Reply, list: Str) -> Text {
  List
    .filled_by(reply.int_at("{list}.size"), at => {
      "{reply.text_at("{list}.{at}.player")} {reply.json_at("{list}.{at}.prize")}"
    })
    .join(", ")
}

// ---- Requests

pub fn ask(player: TestClient, match_id: Str, season_id: Str = "s1") -> Reply {
  body = json.object().put("season", season_id).put("match_id", match_id)
  player.post("/requests", body.put("reason", "{player.name} lagged").finish())
}

pub fn request_status(player: TestClient) -> Text {
  player.get("/requests").text_at("items.0.status")
}

// ---- Incidents

// Returns the incident's path.
pub fn open_incident(support: TestClient, season_id: Str = "s1") -> Text {
  body = json.object().put("season", season_id).put("summary", "Packet loss").finish()
  "/incidents/{support.post("/incidents", body).text_at("id")}"
}

pub fn group(support: TestClient, incident: Str, asked: [Reply]) -> Reply {
  ids = asked.map(reply => reply.text_at("id"))
  support.post("{incident}/requests", json.object().put("requests", ids).finish())
}

pub fn confirm(engineer: TestClient, incident: Str, fault: Fault, matches: List<Text>) -> Reply {
  body = json.object().put("fault", fault).put("matches", matches).finish()
  engineer.post("{incident}/confirmation", body)
}

pub fn obstacle(staff: TestClient, incident: Str) -> Text {
  staff.get("{incident}/effect").text_at("obstacle")
}

// Reads the effect, and agrees to its prize moves.
pub fn approve(approver: TestClient, incident: Str) -> Reply {
  prizes = approver.get("{incident}/effect").json_at("changes.prizes")
  approver.post("{incident}/approvals", `{"prizes":` + prizes + "}")
}

pub fn annul(staff: TestClient, incident: Str) -> Reply { staff.post("{incident}/annulment", "") }

pub fn reject(staff: TestClient, incident: Str) -> Reply {
  staff.post("{incident}/rejection", `{"reason":"The server was sound"}`)
}

// ---- Notices

// Returns the path of the player's latest notice.
pub fn latest_notice(player: TestClient) -> Text {
  listed = player.get("/notices")
  "/notices/{listed.text_at("items.{listed.int_at("items.size") - 1}.id")}"
}

pub fn object(player: TestClient, notice: Str) -> Reply {
  player.post(
    "{notice}/objection",
    json.object().put("statement", "{player.name} won fairly").finish(),
  )
}

pub fn rule_on(approver: TestClient, notice: Str, verdict: Str) -> Reply {
  body = json.object().put("verdict", verdict).put("reason", "I read the logs").finish()
  approver.post("{notice}/ruling", body)
}

// ---- The end of a season

pub fn close(client: TestClient, season_id: Str = "s1") -> Reply {
  client.post("/seasons/{season_id}/closing", "")
}

pub fn requests_until(closed: Reply) -> Moment {
  time.parse(closed.text_at("requests_until")) else panic("a closed season shows its deadline")
}

pub fn award(client: TestClient, prizes: [(Text, Int)], season_id: Str = "s1") -> Reply {
  listed = prizes.map(((player, prize)) => Award { player, prize })
  client.post("/seasons/{season_id}/awards", json.object().put("awards", listed).finish())
}
