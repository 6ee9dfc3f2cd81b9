import json
import server/scenarios { Reply, anonymous }
import ./helpers { join_code, refusal, with_server }

with scenarios

fn post_login(path: Str, name: Str, code: Str?) -> Reply {
  var body = json.object().put("name", name).put("password", "{name} password")
  if code is some(text) { body = body.put("code", text) }
  anonymous().post(path, body.finish())
}

fn join_with(name: Str, code: Str?) -> Reply { post_login("/join", name, code) }

fn try_log_in(name: Str) -> Reply { post_login("/login", name, none) }

test "a stranger gets no account, and isn't told which names are taken" {
  with_server(() => {
    for name in ["ann", "bob"] {
      expect not join_with(name, join_code).text_at("token").is_empty()
    }

    expect refusal(join_with("eve", none)) == "403 bad_code"
    expect refusal(join_with("eve", "correct-horse-batterY")) == "403 bad_code"
    expect try_log_in("eve").status() == 401
    expect refusal(join_with("ann", none)) == "403 bad_code"
    expect join_with("ann", none).body == join_with("eve", none).body

    expect not join_with("eve", join_code).text_at("token").is_empty()
    expect refusal(join_with("ann", join_code)) == "409 taken"
  })
}
