import tasks
import server/scenarios { Reply, anonymous, checkpoint, count_writes_containing, start, wait }
import ./helpers { log_in, sign_up, with_server }
import ./main

with scenarios

const code = "blue-room-41"

fn with_code(scene: fn()) {
  scenarios.run(main.main, settings: ["JOIN_CODE={code}"], scene)
}

fn join(name: Str, more: Str) -> Reply {
  anonymous().post("/join", "name={name}&password={name}+password{more}", :form)
}

fn can_log_in(name: Str) -> Bool {
  anonymous().post("/login", "name={name}&password={name}+password", :form).status() == 200
}

fn is_wrong_code(reply: Reply) -> Bool {
  reply.status() == 403 and reply.text_at("error") == "wrong_join_code"
}

test "once there's a code, joining needs it and logging in doesn't" {
  with_server(() => {
    _ = sign_up("ann")
    expect join("cy", "&code=anything").status() == 200
    start(["JOIN_CODE={code}"])
    expect is_wrong_code(join("bo", "")) and is_wrong_code(join("bo", "&code=Blue-room-41"))
    expect is_wrong_code(join("ann", ""))
    expect not can_log_in("bo")
    expect join("bo", "&code={code}").status() == 200 and can_log_in("bo")
    expect join("ann", "&code={code}").status() == 409
    expect log_in("ann").get("/venues").status() == 200
  })
}

test "nothing but the exact code will do, however it's sent" {
  with_code(() => {
    for near in ["", "blue-room-4", "{code}1", "+{code}", "{code}%0A", "{code}%00", "%FF"] {
      expect is_wrong_code(join("bo", "&code={near}"))
    }

    start_of_body = `{"name":"bo","password":"bo password","code":`
    for value in ["null", "true", "41", "[\"{code}\"]", "\"{code} \"", "oops"] {
      expect is_wrong_code(anonymous().post("/join", "{start_of_body}{value}}"))
    }

    expect is_wrong_code(anonymous().post("/join", "")) and not can_log_in("bo")
    expect anonymous().post("/join", "{start_of_body}\"{code}\"}").status() == 200
  })
}

test "guesses are limited as joining is, even all at once, and past that the right one is too" {
  set_time_limit(120s)
  with_code(() => {
    statuses = tasks.map_index(610, max_tasks: 50, i => join("bo", "&code={i}").status())
    expect statuses.count(status => status == 403) == 600
    expect statuses.count(status => status == 429) == 10
    expect join("bo", "&code={code}").status() == 429 and not can_log_in("bo")
    wait(1m)
    expect join("bo", "&code={code}").status() == 200
  })
}

test "the code is in no reply, no log and no file" {
  with_server(() => {
    since = checkpoint()
    start(["JOIN_CODE={code}"])
    replies = [
      join("bo", "&code={code}"),
      join("bo", "&code={code}"),
      join("no name", "&code={code}"),
      join("cy", "&code={code}-typo"),
      join("cy", "&code={code}&code={code}"),
      anonymous().post("/join?code={code}", "name=cy&password=cy+password", :form),
      anonymous().post("/join", "\{\"code\":\"{code}\""),
    ]
    wait(2m)
    expect not replies.any(reply => reply.contains(code))
    expect since.was_logged("/join") and since.places_reached(code).is_empty()
    expect count_writes_containing(code) == 0
  })
}
