import json
import tasks
import server/scenarios {
  Reply, anonymous, as_user, checkpoint, count_writes_containing, run_command, start,
}
import ./main

const code = "sixteen-byte-key"

fn with_code(scene: fn()) {
  scenarios.run(main.main, settings: ["JOIN_CODE={code}"], scene)
}

// `code_json` is the JSON for the field `code`.
fn try_join(name: Str, code_json: Str? = none) -> Reply {
  field = code_json.map(value => ",\"code\":{value}") else ""
  anonymous().post("/join", "\{\"name\":\"{name}\",\"password\":\"{name} password\"{field}}")
}

fn try_log_in(name: Str, password: Str) -> Reply {
  anonymous().post("/login", json.object().put("name", name).put("password", password).finish())
}

fn is_not_invited(reply: Reply) -> Bool {
  reply.status() == 403 and reply.text_at("error") == "not_invited"
}

test "joining takes the code, and changing it leaves members alone" with scenarios {
  with_code(() => {
    expect is_not_invited(try_join("ann")) and is_not_invited(try_join("ann", `"SIXTEEN-BYTE-KEY"`))
    expect try_log_in("ann", "ann password").status() == 401
    ann = as_user("ann").with_login(try_join("ann", json.quote(code)))
    expect is_not_invited(try_join("ann")) and try_join("ann", json.quote(code)).status() == 409

    start(["JOIN_CODE=another-long-join-code"])
    expect ann.get("/sites").status() == 200 and try_log_in("ann", "ann password").status() == 200
    expect is_not_invited(try_join("bo", json.quote(code)))
    form = "name=bo&password=bo+password&code=another-long-join-code"
    expect anonymous().post("/join", form, :form).status() == 200
  })
}

test "nothing but the exact code makes an account, or tells whether a name is taken"
    with scenarios {
  with_code(() => {
    since = checkpoint()
    var replies: List<Reply> = [try_join("taken", json.quote(code))]
    near: List<Text> = [
      "",
      code[..15],
      code[1..],
      "{code}s",
      " {code}",
      "{code}\n",
      "{code}\u{0}",
      code.upper_ascii(),
    ]
    odd: List<Text> = ["null", "true", "0", "\{}", "[{json.quote(code)}]"]
    for name in ["ann", "taken", ""] {
      for wrong in near.map(text => json.quote(text)) + odd { replies.push(try_join(name, wrong)) }
      form = "name={name}&password={name}+password"
      for wrong in near {
        replies.push(anonymous().post("/join", "{form}&code={wrong.percent_encode()}", :form))
      }

      replies.push(anonymous().post("/join?code={code}", form, :form))
      replies.push(try_join(name))
    }

    expect replies[0].status() == 200 and replies[1..].all(reply => is_not_invited(reply))
    expect try_log_in("ann", "ann password").status() == 401

    // Nor does a refusal for another reason show the code.
    for name in ["taken", "", "\""] { replies.push(try_join(name, json.quote(code))) }
    expect not replies.any(reply => reply.contains(code))
    expect since.places_reached(code) == [] and count_writes_containing(code) == 0
  })
}

test "strangers who race a member for a name don't get it" with scenarios {
  with_code(() => {
    replies = simulate(only: [], () => tasks.map_index(3, i => {
      if i == 1 { try_join("ann", json.quote(code)) } else { try_join("ann") }
    }))

    expect replies.map(reply => reply.status()) == [403, 200, 403]
  })
}

test "the service doesn't start with a short or empty code" with scenarios {
  short = each("", "short", code[..15])
  scenarios.run(main.main, autostart: false, () => {
    ended = run_command("JOIN_CODE={short}")
    expect ended.exit_code == 2 and ended.stderr.contains("JOIN_CODE: must have at least 16 bytes")
    expect short.is_empty() or not ended.stderr.contains(short)
  })
}

test "a code is measured in bytes, and may have any characters" with scenarios {
  odd = each("éééééééé", ` "a\b" & c=d+e%20 `)
  scenarios.run(main.main, settings: ["JOIN_CODE={odd}"], () => {
    expect try_join("ann", json.quote(odd)).status() == 200
  })
}

test "with no code set, anyone can join, and any code is ignored" with scenarios {
  scenarios.run(main.main, () => {
    expect try_join("ann").status() == 200
    for i, given in [`"wrong"`, `""`, `"\u0000"`, "null", "5", "[]"] {
      expect try_join("bo{i}", given).status() == 200
    }
  })
}
