import json
import tasks
import server/scenarios {
  Reply, anonymous, as_user, checkpoint, count_writes_containing, power_loss, run_command, start,
}
import ./clients {
  add_authority, try_change_password, endorse, person, sign_up, with_server, withdraw,
}
import ./main

const code = "sixteen-byte-key"

fn with_code(scene: fn()) {
  scenarios.run(main.main, settings: ["JOIN_CODE={code}"], scene)
}

// `code_json` is the JSON for the field `code`.
fn try_join(name: Str, code_json: Str? = none) -> Reply {
  field = code_json.map(value => ",\"code\":{value}") else ""
  anonymous().post("/join", "\{\"name\":\"{name}\",\"password\":\"{name} password\"{field}}")
}

fn try_log_in(name: Str, password: Str) -> Reply {
  anonymous().post("/login", json.object().put("name", name).put("password", password).finish())
}

fn is_not_invited(reply: Reply) -> Bool {
  reply.status() == 403 and reply.text_at("error") == "not_invited"
}

test "joining takes the code, and changing it leaves members alone" with scenarios {
  with_code(() => {
    expect is_not_invited(try_join("ann")) and is_not_invited(try_join("ann", `"SIXTEEN-BYTE-KEY"`))
    expect try_log_in("ann", "ann password").status() == 401
    ann = as_user("ann").with_login(try_join("ann", json.quote(code)))
    expect is_not_invited(try_join("ann")) and try_join("ann", json.quote(code)).status() == 409

    start(["JOIN_CODE=another-long-join-code"])
    expect ann.get("/sites").status() == 200 and try_log_in("ann", "ann password").status() == 200
    expect is_not_invited(try_join("bo", json.quote(code)))
    form = "name=bo&password=bo+password&code=another-long-join-code"
    expect anonymous().post("/join", form, :form).status() == 200
  })
}

test "nothing but the exact code makes an account, or tells whether a name is taken"
    with scenarios {
  with_code(() => {
    since = checkpoint()
    var replies: List<Reply> = [try_join("taken", json.quote(code))]
    near: List<Text> = [
      "",
      code[..15],
      code[1..],
      "{code}s",
      " {code}",
      "{code}\n",
      "{code}\u{0}",
      code.upper_ascii(),
    ]
    odd: List<Text> = ["null", "true", "0", "\{}", "[{json.quote(code)}]"]
    for name in ["ann", "taken", ""] {
      for wrong in near.map(text => json.quote(text)) + odd { replies.push(try_join(name, wrong)) }
      form = "name={name}&password={name}+password"
      for wrong in near {
        replies.push(anonymous().post("/join", "{form}&code={wrong.percent_encode()}", :form))
      }

      replies.push(anonymous().post("/join?code={code}", form, :form))
      replies.push(try_join(name))
    }

    for body in ["", "[]", "\{\"code\":"] { replies.push(anonymous().post("/join", body)) }
    expect replies[0].status() == 200 and replies[1..].all(reply => is_not_invited(reply))
    expect try_log_in("ann", "ann password").status() == 401

    // Nor does a refusal for another reason show the code.
    for name in ["taken", "", "\""] { replies.push(try_join(name, json.quote(code))) }
    expect not replies.any(reply => reply.contains(code))
    expect since.places_reached(code) == [] and count_writes_containing(code) == 0
  })
}

test "strangers who race a member for a name don't get it" with scenarios {
  with_code(() => {
    replies = simulate(only: [], () => tasks.map_index(3, i => {
      if i == 1 { try_join("ann", json.quote(code)) } else { try_join("ann") }
    }))

    expect replies.map(reply => reply.status()) == [403, 200, 403]
  })
}

test "the service doesn't start with a short or empty code" with scenarios {
  short = each("", "short", code[..15])
  scenarios.run(main.main, autostart: false, () => {
    ended = run_command("JOIN_CODE={short}")
    expect ended.exit_code == 2 and ended.stderr.contains("JOIN_CODE: must have at least 16 bytes")
    expect short.is_empty() or not ended.stderr.contains(short)
  })
}

test "a code is measured in bytes, and may have any characters" with scenarios {
  odd = each("éééééééé", ` "a\b" & c=d+e%20 `)
  scenarios.run(main.main, settings: ["JOIN_CODE={odd}"], () => {
    expect try_join("ann", json.quote(odd)).status() == 200
  })
}

test "with no code set, anyone can join, and any code is ignored" with scenarios {
  with_server(() => {
    expect try_join("ann").status() == 200
    for i, given in [`"wrong"`, `""`, `"\u0000"`, "null", "5", "[]"] {
      expect try_join("bo{i}", given).status() == 200
    }
  })
}

test "a refused change leaves the password and the sessions as they were" with scenarios {
  with_server(() => {
    (first, second) = (sign_up("ann"), clients.log_in("ann"))
    expect try_change_password(first, "not her password", "a better one").status() == 403
    expect try_change_password(anonymous(), "ann password", "a better one").status() == 401
    expect first.post("/password", `{"new_password":"a better one"}`).status() == 400
    for unfit in ["x".repeat(5000), "", "short", "password"] {
      joining = json.object().put("name", "bo").put("password", unfit).finish()
      expect anonymous().post("/join", joining).status() == 400
      expect try_change_password(first, "ann password", unfit).status() == 400
    }

    expect first.get("/sites").status() == 200 and second.get("/sites").status() == 200
    expect try_log_in("ann", "ann password").status() == 200
    expect try_log_in("ann", "a better one").status() == 401
  })
}

test "changing a password ends that member's earlier sessions, for good" with scenarios {
  with_server(() => {
    (first, second, bo) = (sign_up("ann"), clients.log_in("ann"), sign_up("bo"))
    root = add_authority(first, "/root")
    ids = [8, 9].map(until => endorse(first, root, person("/cern/ada"), until))
    changed = try_change_password(first, "ann password", "a better one")
    expect changed.status() == 200
    ann = as_user("ann").with_login(changed)
    for id in ids {
      expect withdraw(first, id).status() == 401 and withdraw(second, id).status() == 401
      expect withdraw(ann, id).status() == 200 and bo.get("/sites").status() == 200
      expect try_log_in("ann", "ann password").status() == 401
      expect try_log_in("ann", "a better one").status() == 200
      power_loss()
      start([])
    }
  })
}

test "a thief who logs in as the password is changed isn't left with a session" with scenarios {
  with_server(() => {
    ann = sign_up("ann")
    (changed, stolen) = simulate(
      only: [],
      () => tasks.all(
        () => try_change_password(ann, "ann password", "a better one"),
        () => try_log_in("ann", "ann password"),
      ),
    )

    expect changed.status() == 200
    if stolen.status() == 200 {
      expect as_user("thief").with_login(stolen).get("/sites").status() == 401
    }
  })
}

test "of two changes at once, only one takes effect" with scenarios {
  with_server(() => {
    sessions = [sign_up("ann"), clients.log_in("ann")]
    replies = simulate(
      only: [],
      () => tasks.map_index(
        2,
        i => try_change_password(sessions[i], "ann password", "a better one {i}"),
      ),
    )
    expect replies.count(reply => reply.status() == 200) == 1
    for i, reply in replies {
      expect (try_log_in("ann", "a better one {i}").status() == 200) == (reply.status() == 200)
    }
  })
}

test "logging out ends just that session, for good, and /healthz needs none" with scenarios {
  with_server(() => {
    (first, second) = (sign_up("ann"), clients.log_in("ann"))
    expect first.post("/logout", "").status() == 204
    for _ in 0..2 {
      expect first.get("/sites").status() == 401 and second.get("/sites").status() == 200
      expect anonymous().get("/healthz").status() == 200
      start([])
    }
  })
}
