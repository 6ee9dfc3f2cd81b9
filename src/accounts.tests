import json
import server/scenarios {
  Reply, anonymous, as_user, checkpoint, count_writes_containing, run_command, start, wait,
}
import ./helpers { join_code, refusal, sign_up, with_server }
import ./main
import ./tours { set_up_scratch }

with scenarios

fn post_login(path: Str, name: Str, code: Str?) -> Reply {
  var body = json.object().put("name", name).put("password", "{name} password")
  if code is some(text) { body = body.put("code", text) }
  anonymous().post(path, body.finish())
}

fn join_with(name: Str, code: Str?) -> Reply { post_login("/join", name, code) }

fn try_log_in(name: Str) -> Reply { post_login("/login", name, none) }

test "a stranger gets no account, and isn't told which names are taken" {
  with_server(() => {
    for name in ["ann", "bob"] {
      expect not join_with(name, join_code).text_at("token").is_empty()
    }

    expect refusal(join_with("eve", none)) == "403 bad_code"
    expect refusal(join_with("eve", "correct-horse-batterY")) == "403 bad_code"
    expect try_log_in("eve").status() == 401
    expect refusal(join_with("ann", none)) == "403 bad_code"
    expect join_with("ann", none).body == join_with("eve", none).body

    expect not join_with("eve", join_code).text_at("token").is_empty()
    expect refusal(join_with("ann", join_code)) == "409 taken"
  })
}

test "only the exact code will do, and it reaches no reply, log or file" {
  with_server(() => {
    since = checkpoint()
    start([])
    near_misses = [
      "{join_code} ",
      join_code.repeat(2),
      "{join_code}\u{0}",
      copy join_code[..16],
      "",
    ]
    unreadable = [json.encode([copy join_code]), "null", "7", "\"{join_code}"]
    for sent in near_misses.map(code => json.quote(code)) + unreadable {
      body = `{"name":"eve","password":"eve password","code":` + sent + "}"
      reply = anonymous().post("/join?code={join_code}", body)
      expect refusal(reply) == "403 bad_code" and not reply.contains(join_code)
    }

    for (name, status) in [("eve", 200), ("eve", 409), ("", 400)] {
      reply = join_with(name, join_code)
      expect reply.status() == status and not reply.contains(join_code)
    }

    wait(5m)
    expect since.places_reached(join_code).is_empty() and count_writes_containing(join_code) == 0
  })
}

test "with no code set nobody can sign up, and existing accounts still work" {
  scenarios.run(main.main, autostart: false, () => {
    start(each([], ["JOIN_CODE="]))
    for code in [some(join_code), some(""), none] {
      expect refusal(join_with("eve", code)) == "403 bad_code"
    }

    start(["JOIN_CODE={join_code}"])
    ann = sign_up("ann")
    start([each("JOIN_CODE=", "JOIN_CODE=another-code-altogether")])
    for code in [some(join_code), some(""), none] {
      expect refusal(join_with("eve", code)) == "403 bad_code"
    }

    expect ann.get("/loans").status() == 200 and try_log_in("ann").status() == 200
  })
}

test "logging out ends only that session, after a restart too" {
  with_server(() => {
    tour = set_up_scratch()
    second = as_user("ann").with_login(try_log_in("ann"))
    expect second.post("/logout", "").status() == 204
    for _ in 0..2 {
      expect second.get(tour.loan).status() == 401 and tour.ann.get(tour.loan).status() == 200
      start([])
    }
  })
}

test "a code of under 16 characters stops the server, which says why" {
  code = each("§", "short", "x".repeat(15), "é".repeat(15))
  scenarios.run(main.main, autostart: false, settings: ["JOIN_CODE={code}"], () => {
    ended = run_command("")
    expect ended.exit_code == 2 and ended.stderr.contains("at least 16 characters")
    expect not ended.stderr.contains(code) and ended.stdout == ""

    start(["JOIN_CODE={"é".repeat(16)}"])
    expect join_with("ann", "é".repeat(16)).status() == 200
  })
}
