import json
import server/scenarios { Reply, anonymous, as_user, checkpoint, run_command, start }
import ./main

const code = "sixteen-byte-key"

fn with_code(scene: fn()) {
  scenarios.run(main.main, settings: ["JOIN_CODE={code}"], scene)
}

// `code_json` is the JSON for the field `code`.
fn try_join(name: Str, code_json: Str? = none) -> Reply {
  field = code_json.map(value => ",\"code\":{value}") else ""
  anonymous().post("/join", "\{\"name\":\"{name}\",\"password\":\"{name} password\"{field}}")
}

fn try_log_in(name: Str, password: Str) -> Reply {
  anonymous().post("/login", json.object().put("name", name).put("password", password).finish())
}

fn is_not_invited(reply: Reply) -> Bool {
  reply.status() == 403 and reply.text_at("error") == "not_invited"
}

test "joining takes the code, and changing it leaves members alone" with scenarios {
  with_code(() => {
    expect is_not_invited(try_join("ann")) and is_not_invited(try_join("ann", `"SIXTEEN-BYTE-KEY"`))
    expect try_log_in("ann", "ann password").status() == 401
    ann = as_user("ann").with_login(try_join("ann", json.quote(code)))
    expect is_not_invited(try_join("ann")) and try_join("ann", json.quote(code)).status() == 409

    start(["JOIN_CODE=another-long-join-code"])
    expect ann.get("/sites").status() == 200 and try_log_in("ann", "ann password").status() == 200
    expect is_not_invited(try_join("bo", json.quote(code)))
    form = "name=bo&password=bo+password&code=another-long-join-code"
    expect anonymous().post("/join", form, :form).status() == 200
  })
}
