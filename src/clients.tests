// Helpers for the tests that run the real server on a simulated network, disk and clock.
import json
import server/scenarios { Reply, TestClient, anonymous, as_user }
import ./main
import ./refusals { Cause, Why }

pub fn with_server(scene: fn()) { scenarios.run(main.main, scene) }

pub fn sign_up(name: Str) -> TestClient {
  as_user(name).with_login(anonymous().post("/join", "name={name}&password={name}+password", :form))
}

pub fn log_in(name: Str) -> TestClient {
  as_user(name)
    .with_login(anonymous().post("/login", "name={name}&password={name}+password", :form))
}

pub fn try_change_password(client: TestClient, from: Str, to: Str) -> Reply {
  client.post("/password", json.object().put("old_password", from).put("new_password", to).finish())
}

fn created_id(reply: Reply) -> Text {
  expect reply.status() == 201
  reply.text_at("id")
}

pub fn add_authority(client: TestClient, name: Str) -> Text {
  created_id(client.post("/authorities", json.object().put("name", name).finish()))
}

// A date in March 2027, or counted on from it. Every scene starts on the 1st, at 09:00.
pub fn march(day: Int) -> Text { "{Moment.from_seconds(1_803_859_200) + 24h * (day - 1)}" }

expect march(1) == "2027-03-01T00:00:00.000Z"

pub fn person(name: Str) -> Text {
  json.object().put("type", "person").put("name", name).finish()
}

pub fn authority(id: Str, prefix: Str = "/", max_length: Int = 32) -> Text {
  json.object()
    .put("type", "authority")
    .put("authority", id)
    .put("prefix", prefix)
    .put("max_length", max_length)
    .finish()
}

pub fn try_endorse(
  client: TestClient,
  issuer: Str,
  subject: Str,
  until: Int,
  from: Int = 1,
) -> Reply {
  dates = "\"starts_at\":\"{march(from)}\",\"ends_at\":\"{march(until)}\""
  client.post("/authorities/{issuer}/endorsements", "\{\"subject\":{subject},{dates}}")
}

pub fn endorse(client: TestClient, issuer: Str, subject: Str, until: Int, from: Int = 1) -> Text {
  created_id(try_endorse(client, issuer, subject, until, from))
}

pub fn withdraw(client: TestClient, id: Str) -> Reply {
  client.post("/endorsements/{id}/withdraw", "")
}

pub fn add_site(client: TestClient, roots: [Text]) -> Text {
  site = created_id(client.post("/sites", `{"name":"Tier 1"}`))
  for root in roots {
    expect client.put("/sites/{site}/roots/{root}", "").status() == 204
  }

  site
}

pub fn ask_chain(client: TestClient, site: Str, name: Str, at: Str = "") -> Reply {
  client.get("/sites/{site}/chain?person={name.percent_encode()}&at={at.percent_encode()}")
}

// Returns when the person's chain ends, and its links' ids.
pub fn chain_of(client: TestClient, site: Str, name: Str, at: Str = "") -> (Text, List<Text>)? {
  reply = ask_chain(client, site, name, at)
  if reply.json_at("chain") == "null" { return none }
  ids = List.filled_by(reply.int_at("chain.links.size"), i => reply.text_at("chain.links.{i}.id"))
  (reply.text_at("chain.ends_at"), ids)
}

// Returns why the person has no chain, with just the ids of the bans.
pub fn why_of(client: TestClient, site: Str, name: Str, at: Str = "") -> Why? {
  reply = ask_chain(client, site, name, at)
  expect (reply.json_at("why") == "null") != (reply.json_at("chain") == "null")
  if reply.json_at("why") == "null" { return none }
  Why {
    cause: Cause.from_name(reply.text_at("why.cause")) else panic("that isn't a cause"),
    endorsements: json.decode<List<Text>>(reply.json_at("why.endorsements")),
    bans: List.filled_by(reply.int_at("why.bans.size"), i => reply.text_at("why.bans.{i}.id")),
  }
}

pub fn try_job(client: TestClient, site: Str, name: Str, until: Int) -> Reply {
  body = json.object().put("person", name).put("expected_end", march(until)).finish()
  client.post("/sites/{site}/jobs", body)
}

pub fn start_job(client: TestClient, site: Str, name: Str, until: Int) -> Text {
  created_id(try_job(client, site, name, until))
}

pub fn revise_job(client: TestClient, site: Str, id: Str, until: Int) -> Reply {
  client.patch("/sites/{site}/jobs/{id}", json.object().put("expected_end", march(until)).finish())
}

pub fn endangered_ids(client: TestClient, site: Str) -> List<Text> {
  reply = client.get("/sites/{site}/endangered-jobs")
  List.filled_by(reply.int_at("items.size"), i => reply.text_at("items.{i}.id"))
}

// The cause of the danger to the site's oldest job, and the endorsements that it names.
pub fn blame_at(client: TestClient, site: Str) -> (Text, List<Text>)? {
  reply = client.get("/sites/{site}/jobs")
  if reply.json_at("items.0.danger") == "null" { return none }
  ids = json.decode<List<Text>>(reply.json_at("items.0.danger.endorsements"))
  (reply.text_at("items.0.danger.cause"), ids)
}

pub fn people(prefix: Str) -> Text {
  json.object().put("type", "people").put("prefix", prefix).finish()
}

pub fn issuer(id: Str) -> Text {
  json.object().put("type", "authority").put("authority", id).finish()
}

pub fn try_ban(client: TestClient, site: Str, subject: Str, ends_at: Str? = none) -> Reply {
  end = ends_at.map(text => json.quote(text)) else "null"
  client.post("/sites/{site}/bans", "\{\"subject\":{subject},\"ends_at\":{end}}")
}

pub fn add_ban(client: TestClient, site: Str, subject: Str, ends_at: Str? = none) -> Text {
  created_id(try_ban(client, site, subject, ends_at))
}

pub fn lift(client: TestClient, site: Str, ban: Str) -> Reply {
  client.delete("/sites/{site}/bans/{ban}")
}
