// Passwords, tokens and who the boss is.
import json
import tasks
import server/scenarios { TestClient, anonymous, as_user, start, wait }
import ../main { with_server }
import ./credentials
import ./fixtures {
  Machine, add_machine, book_crop, book_farm, change_password, is_shut_out, join, log_in, march,
  may, run_form, start_as, station_form, try_login, with_boss,
}

with scenarios

test "logging out ends just that session, even after a restart" {
  with_server(() => {
    (first, second) = (join("ann"), log_in("ann"))
    expect first.post("/logout", "").status() == 204
    for _ in 0..2 {
      expect [first, second].map(client => client.get("/today").status()) == [401, 200]
      start([])
    }
  })
}

test "a new password ends the old one and its tokens, and BOSS_PASSWORD doesn't bring it back" {
  with_server(() => {
    _ = join("ann")
    name = each("ann", "chief")
    (first, second, leaked) = (log_in(name), log_in(name), "{name} password")
    expect change_password(first, "a wrong guess", "a fresh secret").status() == 403
    expect change_password(first, leaked, "short").status() == 400
    expect first.post("/password", `{"password":"a fresh secret"}`).status() == 400
    expect change_password(anonymous(), leaked, "a fresh secret").status() == 401
    expect [first, second].all(client => client.get("/today").status() == 200)

    changed = change_password(first, leaked, "a fresh secret")
    expect changed.status() == 200
    fresh = as_user(name).with_login(changed)
    for _ in 0..2 {
      expect [first, second, fresh].map(client => client.get("/today").status()) == [401, 401, 200]
      expect fresh.get("/machines").status() == if name == "chief" { 200 } else { 403 }
      expect try_login(name, leaked).status() == 401
      expect try_login(name, "a fresh secret").status() == 200
      start([])
    }
  })
}

test "a new password is refused just if joining would refuse it" {
  with_server(() => {
    password: Text = each("", "7 chars", "8  chars", "password", "12345678", "x y".repeat(1_366))
    joined =
      anonymous().post("/join", json.object().put("name", "bob").put("password", password).finish())
    expect change_password(join("ann"), "ann password", password).status()
      == if joined.status() == 400 { 400 } else { 200 }
  })
}

test "of two changes of password at once, one wins, and no login with the old one outlasts it" {
  with_server(() => {
    clients: List<TestClient> = [join("ann"), log_in("ann")]
    (login, changes) = simulate(
      only: [],
      () => tasks.all(
        () => try_login("ann", "ann password"),
        () => tasks.map_index(
          2,
          at => change_password(clients[at], "ann password", "new secret {at}"),
        ),
      ),
    )

    expect changes.count(reply => reply.status() == 200) == 1
    for at, reply in changes {
      expect (try_login("ann", "new secret {at}").status() == 200) == (reply.status() == 200)
    }

    if login.status() == 200 {
      expect as_user("ann").with_login(login).get("/today").status() == 401
    }
  })
}

// The server signs a request in again if it takes more than a few seconds to arrive, and refuses it
// with 503. A write is also checked as it's saved.
test "a write or a slow read that's under way when its password is replaced is refused" {
  with_boss(boss => {
    (red, ann) = (add_machine(boss), book_crop(boss, "Ann", 100, march(6)))
    (method, path, takes, refusal) =
      each(("PUT", "run", 2s, 401), ("PUT", "run", 8s, 503), ("POST", "run/preview", 8s, 503))
    thief = log_in("chief").with_slow_body(takes)
    (stolen, changed) = tasks.all(
      () => thief.call(method, "{red.path()}/{path}", run_form([ann])),
      () => {
        wait(1s)
        change_password(boss, "chief password", "a fresh secret")
      },
    )

    expect stolen.status() == refusal
    expect Machine { ..red, boss: as_user("chief").with_login(changed) }.run() == "null"
  })
}

test "a retry with a replaced password or token doesn't get its first reply" {
  with_server(() => {
    keyed = log_in("chief").with_header("idempotency-key", "station")
    stranger = anonymous().with_header("idempotency-key", "login")
    form = "name=chief&password=chief+password"
    expect keyed.post("/stations", station_form()).status() == 201
    expect stranger.post("/login", form, :form).status() == 200

    changer = log_in("chief").with_header("idempotency-key", "password")
    expect change_password(changer, "chief password", "a fresh secret").status() == 200
    expect change_password(changer, "chief password", "a fresh secret").status() == 401
    expect keyed.post("/stations", station_form()).status() == 401
    expect stranger.post("/login", form, :form).status() == 401
  })
}

test "a start with a new boss shuts out the old one for good, and keeps their farm" {
  with_boss(boss => {
    (_, ann) = (add_machine(boss), book_crop(boss, "Ann", 100, may(6)))
    farm = book_farm(boss, ann.station).sow(100, may(6)).path()
    (record, successor) = (boss.get(farm).body, each("foreman", "foreman@example.com"))
    for name in [successor, "chief", "ann", ""] {
      start_as(name)
      expect is_shut_out("chief", boss)
      expect log_in(successor).get(farm).body == record
      expect ann.record().status() == 200 and ann.farmer.get("/machines").status() == 403
    }
  })
}

test "a start that has no boss to shut out needs no room on the disk" {
  with_boss(boss => {
    scenarios.set_disk_fault(:full)
    expect boss.post("/stations", station_form()).status() == 507
    start([])
    expect boss.get("/machines").status() == 200
  })
}

type AccountSteps = List<credentials.Step> where it.size <= 8

test "only a current password or token works, and none of a boss who's shut out" (
  steps: AccountSteps,
) {
  set_time_limit(2m)
  with_server(() => {
    _ = join("ann")
    credentials.play(steps)
  })
}
