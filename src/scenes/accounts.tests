// Adding workers, their passwords, and shutting them out.
import tasks
import server/scenarios { TestClient, as_user, set_disk_fault, start, wait }
import ./steps {
  Team, agreed, answer, change_password, claim_dispute, claim_tile, crash_and_restart, disable,
  enable, error_in, hire, id_of, job_in, log_in, matched_picture, post_worker, review, try_login,
  with_server, with_team,
}

with scenarios

// Every role gets 204 or 403 here, and it changes nothing if they hold no tile.
fn is_signed_in(worker: TestClient) -> Bool { worker.delete("/tiles/claim").status() != 401 }

test "only a manager adds workers, and each has the role that they were given" {
  with_server(() => {
    meg = log_in("meg")
    (ann, rex, max) =
      (hire(meg, "ann", "labeler"), hire(meg, "rex", "reviewer"), hire(meg, "max", "manager"))
    expect post_worker(ann, "bo", "labeler").status() == 403
    expect post_worker(rex, "bo", "labeler").status() == 403
    expect post_worker(meg, "ann", "reviewer").status() == 409
    expect post_worker(meg, "bo", "owner").status() == 400

    first = max.get("/workers?limit=3")
    expect [0, 1, 2].map(at => first.text_at("items.{at}.role"))
      == ["manager", "labeler", "reviewer"]
    expect max.get("/workers?from={first.text_at("next")}").text_at("items.0.name") == "max"
  })
}

test "a manager shuts a worker out, lets them back in and replaces their password" {
  with_server(() => {
    meg = log_in("meg")
    id = post_worker(meg, "ann", "labeler").text_at("id")
    ann = log_in("ann")
    expect disable(meg, id).status() == 204
    expect ann.post("/logout", "").status() == 401
    expect try_login("ann", "ann password").status() == 403

    expect enable(meg, id).status() == 204
    expect meg.put("/workers/{id}/password", `{"password":"another one"}`).status() == 204
    expect try_login("ann", "ann password").status() == 401
    expect try_login("ann", "another one").status() == 200
    expect disable(meg, "nobody").status() == 404
  })
}

test "a manager shuts another out and lets them back, but not themselves" {
  with_server(() => {
    meg = log_in("meg")
    (max, rex) = (hire(meg, "max", "manager"), hire(meg, "rex", "reviewer"))
    id = id_of(meg, "max")
    expect disable(meg, id).status() == 204
    expect max.get("/pictures").status() == 401
    expect error_in(try_login("max", "max password")) == (403, "shut_out")
    expect disable(meg, id_of(meg, "meg")).status() == 403

    expect enable(meg, id).status() == 204
    expect try_login("max", "max password").status() == 200
    expect meg.put("/workers/{id}/password", `{"password":"another one"}`).status() == 403
    expect disable(rex, id).status() == 403
  })
}

test "anyone changes their own password, which ends their earlier tokens" {
  name = each("meg", "ann", "rex")
  with_server(() => {
    meg = log_in("meg")
    _ = (hire(meg, "ann", "labeler"), hire(meg, "rex", "reviewer"))
    earlier = [log_in(name), log_in(name)]
    expect change_password(earlier[0], "a wrong guess", "another one").status() == 403
    expect earlier.all(worker => is_signed_in(worker))

    reply = change_password(earlier[0], "{name} password", "another one")
    expect reply.status() == 200
    expect is_signed_in(as_user(name).with_login(reply, "token"))
    expect not earlier.any(worker => is_signed_in(worker))
    expect try_login(name, "another one").status() == 200
    expect try_login(name, "{name} password").status() == 401
  })
}

test "any account can be shut out and let back, by any manager but its own" {
  roles = ["labeler", "reviewer", "manager"]
  (caller_role, target_role) = (each(roles), each<Str?>(none, "labeler", "reviewer", "manager"))
  with_server(() => {
    meg = log_in("meg")
    caller = hire(meg, "cal", caller_role)
    name = if target_role is none { "cal" } else { "tam" }
    target = if target_role is some(role) { hire(meg, name, role) } else { log_in(name) }
    id = id_of(meg, name)
    may = caller_role == "manager" and name != "cal"

    for _ in 0..2 {
      expect disable(caller, id).status() == if may { 204 } else { 403 }
    }

    crash_and_restart()
    expect is_signed_in(target) == not may
    expect try_login(name, "{name} password").status() == if may { 403 } else { 200 }

    for _ in 0..2 {
      expect enable(caller, id).status() == if may { 204 } else { 403 }
    }

    expect is_signed_in(target) == not may and is_signed_in(log_in(name))

    // Whoever could set a manager's password could give verdicts in their name.
    may_reset = may and target_role != "manager"
    reset = caller.put("/workers/{id}/password", `{"password":"another one"}`)
    expect reset.status() == if may_reset { 204 } else { 403 }
    expect try_login(name, "another one").status() == if may_reset { 200 } else { 401 }
  })
}

test "whatever fails, managers who disable each other at once leave one of them enabled" {
  set_time_limit(5m)
  count = each(2, 3)
  with_server(() => {
    meg = log_in("meg")
    names = ["meg", "max", "mo"][..count]
    managers = names.map(name => if name == "meg" { copy meg } else { hire(meg, name, "manager") })
    ids = names.map(name => id_of(meg, name))
    replies = simulate(() => {
      tasks.map_index(count, at => disable(managers[at], ids[(at + 1) % count]))
    })

    expect managers.any(manager => manager.get("/workers").status() == 200)
    for at, reply in replies {
      is_out = not is_signed_in(managers[(at + 1) % count])
      if reply.end is :status(204) { expect is_out }
      if reply.end is :status(401) | :status(403) { expect not is_out }
    }

    // Somebody was first, and nothing stood in their way.
    expect not replies.all(reply => reply.end is :status(401) | :status(403))
  })
}

test "a manager who is disabled while their request is under way disables nobody" {
  with_server(() => {
    meg = log_in("meg")
    max = hire(meg, "max", "manager")
    (meg_id, max_id) = (id_of(meg, "meg"), id_of(meg, "max"))

    // Max's token is accepted while Meg's change is still being saved.
    set_disk_fault(:slow(2s))
    replies = tasks.map_index(2, at => {
      if at == 0 { return disable(meg, max_id) }
      wait(500ms)
      disable(max, meg_id)
    })

    expect replies.map(reply => reply.status()) == [204, 401]
    expect is_signed_in(meg) and not is_signed_in(max)
  })
}

test "a disabled manager's verdicts stay, and they give no more" {
  with_team(Team { meg, .. } => {
    max = hire(meg, "max", "manager")
    id = matched_picture(meg, [(10, 10, 40, 40), (100, 10, 40, 40)], [])
    review(max, [(10, 10, 40, 40)])
    job = job_in(claim_dispute(max))
    expect disable(meg, id_of(meg, "max")).status() == 204
    expect answer(max, job, [(100, 10, 40, 40)]).status() == 401
    expect agreed(meg, id) == [(10, 10, 40, 40)]
    expect meg.get("/pictures/{id}/boxes").text_at("apples.0.reviewer") == id_of(meg, "max")
  })
}

// These are README.md's steps.
test "whoever runs the server regains control from its only manager" {
  with_server(() => {
    meg = log_in("meg")
    ann = hire(meg, "ann", "labeler")
    start(["MANAGER_NAME=ann", "MANAGER_PASSWORD=another one"])
    expect ann.get("/workers").status() == 403 and try_login("ann", "another one").status() == 401

    start(["MANAGER_NAME=max", "MANAGER_PASSWORD=max password"])
    max = log_in("max")
    expect disable(max, id_of(max, "meg")).status() == 204 and not is_signed_in(meg)

    start(["MANAGER_NAME=meg", "MANAGER_PASSWORD=meg password"])
    expect try_login("meg", "meg password").status() == 403
  })
}

test "a new password is accepted just if an account could be made with it" {
  password = each(
    "",
    "kx7#qpz",
    "kx7#qpzw",
    "äöüäöüä",
    "password",
    "        ",
    "a\tb\nc password",
    "meg password",
    "kx7#qpzw".repeat(512),
    "kx7#qpzw".repeat(512) + "!",
  )

  with_server(() => {
    meg = log_in("meg")
    is_good = post_worker(meg, "ann", "labeler", password).status() == 201
    expect change_password(meg, "meg password", password).status()
      == if is_good { 200 } else { 400 }
    expect is_signed_in(meg) == not is_good

    // MANAGER_PASSWORD doesn't bring the old one back.
    start([])
    expect try_login("meg", if is_good { password } else { "meg password" }).status() == 200
  })
}

test "a thief who acts as a password is changed keeps nothing, unless theirs is the change" {
  thief_logs_in = each(true, false)
  with_server(() => {
    (meg, thief) = (log_in("meg"), log_in("meg"))
    replies = simulate(only: [], () => tasks.map_index(2, at => {
      if at == 0 {
        change_password(meg, "meg password", "another one")
      } else if thief_logs_in {
        try_login("meg", "meg password")
      } else {
        change_password(thief, "meg password", "a stolen one")
      }
    }))

    has_access = replies.map(reply => {
      reply.status() == 200 and is_signed_in(as_user("meg").with_login(reply, "token"))
    })

    meg_won = thief_logs_in or replies[0].status() == 200
    expect has_access == [meg_won, not meg_won] and not is_signed_in(thief)
    expect try_login("meg", if meg_won { "another one" } else { "a stolen one" }).status() == 200
  })
}

test "a password has at least 8 characters, and at most 4,096 bytes" {
  (length, is_good) = each((7, false), (8, true), (1_365, true), (1_366, false))
  with_server(() => {
    var password = ""  // of different characters, which are 3 bytes each
    for at in 0..length {
      password.push_char(Char.of(u32(0x4E00 + at)) else panic("it's valid"))
    }

    reply = post_worker(log_in("meg"), "ann", "labeler", password)
    if is_good {
      expect reply.status() == 201
    } else {
      expect error_in(reply) == (400, "bad_password")
    }
  })
}

test "logging out ends just that token, and a password that a manager sets ends the rest" {
  with_team(Team { meg, ann, .. } => {
    again = log_in("ann")
    expect ann.post("/logout", "").status() == 204
    expect claim_tile(ann).status() == 401 and claim_tile(again).status() == 204
    crash_and_restart()
    expect claim_tile(ann).status() == 401 and claim_tile(again).status() == 204

    reset = meg.put("/workers/{id_of(meg, "ann")}/password", `{"password":"another one"}`)
    expect reset.status() == 204 and claim_tile(again).status() == 401
  })
}
