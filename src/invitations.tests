import json
import tasks
import server/scenarios {
  anonymous, as_user, checkpoint, count_writes_containing, power_loss, run_command, start,
  stored_rows,
}
import ./main
import ./samples { march }
import ./scenes { declare, jump_to, log_in, monday_window, new_clerk, sign_up, with_server }

test "only an admin makes an invitation, which lasts 14 days" with scenarios {
  with_server(() => {
    expect anonymous().post("/invitations", "").status() == 401
    for outsider in [sign_up("ann"), new_clerk("cy")] {
      expect outsider.post("/invitations", "").status() == 403
    }

    admin = log_in("admin")
    jump_to("01T13:00:00")
    made = admin.post("/invitations", "")
    expect made.status() == 201 and made.text_at("expires_at") == march("15T13:00:00")
    expect admin.post("/invitations", "").text_at("code") != made.text_at("code")
  })
}

test "a code is neither saved nor logged" with scenarios {
  with_server(() => {
    (admin, since) = (log_in("admin").with_header("idempotency-key", "a"), checkpoint())
    code = admin.post("/invitations", "").text_at("code")
    expect count_writes_containing(code) == 0 and since.places_reached(code).is_empty()
  })
}

fn new_code() -> Text { log_in("admin").post("/invitations", "").text_at("code") }

fn join(name: Str, code: Str, password: Str = "") -> scenarios.Reply {
  chosen = if password == "" { "{name} password" } else { "{password}" }
  body = json.object().put("name", name).put("password", chosen).put("invitation", code)
  anonymous().post("/join", body.finish())
}

fn is_not_invited(reply: scenarios.Reply) -> Bool {
  reply.status() == 403 and reply.text_at("error") == "not_invited"
}

fn can_log_in(name: Str) -> Bool {
  anonymous().post("/login", "name={name}&password={name}+password", :form).status() == 200
}

fn with_invited_server(scene: fn()) {
  with_server(() => {
    start(["SIGN_UP=invited"])
    scene()
  })
}

test "a code outlasts a restart and a refused join, and makes one account" with scenarios {
  with_server(() => {
    (ann, taken, code) = (sign_up("ann"), join("admin", ""), new_code())
    power_loss()
    start(["SIGN_UP=invited"])
    refused = join("admin", code)
    expect refused.status() == 409 and refused.body == taken.body
    expect join("carl", code, "short").status() == 400 and join("", code).status() == 400

    joined = join("carl", code)
    expect joined.status() == 200 and joined.text_at("name") == "carl"
    for applicant in [as_user("carl").with_login(joined), ann, log_in("ann")] {
      expect declare(applicant, monday_window(), [5]).status() == 201
    }

    power_loss()
    start([])
    expect is_not_invited(join("dina", code)) and not can_log_in("dina")
  })
}

test "a code that's missing, unknown, used or expired gets one answer, whatever the name"
    with scenarios {
  with_invited_server(() => {
    jump_to("01T13:00:00")
    (expired, last_second) = (new_code(), new_code())
    jump_to("15T12:59:59")
    form = "name=carl&password=carl+password&invitation={last_second}"
    expect anonymous().post("/join", form, :form).status() == 200

    used = new_code()
    expect join("dina", used).status() == 200
    jump_to("15T13:00:00")
    missing = anonymous().post("/join", "name=eve&password=eve+password", :form)
    expect is_not_invited(missing)
    for name in ["eve", "admin"] {
      for code in [`null`, `5`, `""`, `"made up"`, "\"{used}\"", "\"{expired}\""] {
        body = "\{\"name\": \"{name}\", \"password\": \"{name} password\", \"invitation\": {code}}"
        refused = anonymous().post("/join", body)
        expect refused.status() == 403 and refused.body == missing.body
      }
    }

    expect not can_log_in("eve")
  })
}

test "of twenty people who send one code at once, one gets an account" with scenarios {
  with_invited_server(() => {
    code = new_code()
    names = each(20, 1)
    replies = simulate(only: [], () => tasks.map_index(20, i => join("person-{i % names}", code)))
    expect replies.count(reply => reply.status() == 200) == 1
    expect replies.count(is_not_invited) == 19
    expect stored_rows("invitations").is_empty()
  })
}

test "whatever fails as someone joins, the code is used up exactly if they have an account"
    with scenarios {
  with_invited_server(() => {
    code = new_code()
    reply = simulate(() => join("carl", code))
    power_loss()
    start([])
    has_account = can_log_in("carl")
    expect has_account or reply.end is not :status(200)
    expect join("dina", code).status() == if has_account { 403 } else { 200 }
  })
}

test "with open sign-up, a code is ignored and isn't used up" with scenarios {
  with_server(() => {
    if each(false, true) { start(["SIGN_UP=open"]) }
    code = new_code()
    expect join("ann", code).status() == 200 and join("bo", "made up").status() == 200
    expect sign_up("cy").get("/filings").status() == 200
    start(["SIGN_UP=invited"])
    expect join("carl", code).status() == 200
  })
}

// A scene can't set an empty value, so test/run.py tries that.
test "with any other SIGN_UP, the server says which it takes and leaves its data alone"
    with scenarios {
  value = each("closed", "OPEN")
  settings = ["SIGN_UP={value}", "DATA=data", "ADMIN_NAME=admin", "ADMIN_PASSWORD=admin password"]
  scenarios.run(main.main, autostart: false, settings: settings.map(setting => setting[..]), () => {
    refused = run_command("")
    expect refused.exit_code == 2 and refused.stderr.contains("open or invited")
    expect count_writes_containing("admin") == 0
  })
}
