// Plays whole seasons, drawn or written out, and checks each step against the slow model in
// ledger.tests and audit.tests.
import server/scenarios { TestClient }
import ../promise
import ./audit
import ./ledger { Spot, Step }
import ./fixtures { sign_up, with_boss }

with scenarios

// Returns the trigger and the reason of each slip that was checked.
fn play(boss: TestClient, steps: [Step]) -> Set<Text> {
  audit.play(ledger.open(boss, sign_up(boss, "ann")), steps)
}

const far = Spot { north: 12, east: 12 }
const near = Spot { north: 1, east: 0 }

type Steps = List<Step> where it.size <= 30

test "a generated season shows what a slow model expects" (steps: Steps) {
  set_time_limit(5m)
  with_boss(boss => { _ = play(boss, steps) })
}

test "a season with early starts, restarts and a wrong clock shows what a slow model expects" {
  with_boss(boss => {
    _ = play(boss, [
      :pass_hours(13),
      :start_day(1),
      :pass_hours(1),
      :cut(0, 0, 0, 0, 20),
      :start_day(1),
      :set_clock_back(20),
      :restart(2),
      :move(0, Spot { north: 3, east: 3 }),
      :pass_day,
      :pass_hours(23),
      :restart(5),
      :start_day(2),
    ])
  })
}

test "a season of runs shows what a slow model expects" {
  with_boss(boss => {
    _ = play(boss, [
      :sow(0, -4, :loam, 300, 40),
      :sow(0, -4, :loam, 300, 40),
      :send(0, [2, 1, none], each(0, 4, 10)),
      :send(1, [1, none, none], 10),
      :weather(1, 3, 80, 86, 100),
      :pass_day,
      :cut(1, 0, 0, 0, 150),
      :undo_cut(1, 0),
      :book_again(1, Spot { north: 3, east: 3 }),
      :lay_up(0, 2),
      :pass_day,
      :send(0, [none, none, none], 0),
    ])
  })
}

test "a season of storms shows what a slow model expects" {
  with_boss(boss => {
    first = each(0, 1)
    seen = play(boss, [
      :storm(first, [(0, 11), (0, 11)]),
      :storm(first, [(1, 200), (3, 150)]),
      :pass_day,
      :storm(first, [(0, 1), (2, 1)]),
    ])

    expect seen.has("weather")
  })
}

test "a season of moves that change their dates shows what a slow model expects" {
  with_boss(boss => {
    _ = play(boss, [
      :plan_move(0, far, 2),
      :pass_day,
      each(Step.lay_up(0, 4), :plan_move(0, far, 4), :lay_up(0, -2)),
      :pass_day,
      :cut(0, 0, 0, 0, 20),
      :lay_up(0, 1),
      each(Step.plan_move(0, near, 0), :pass_day),
      :lay_up(0, 3),
      :cut(0, 0, 0, 0, 20),
    ])
  })
}

test "a season with a machine that turns up early shows what a slow model expects" {
  with_boss(boss => {
    _ = play(boss, [
      :add_machine(far, 10, 20, 4),
      :cut(1, 0, 2, 1, 10),
      each(Step.pass_day, :move(2, near)),
      :cut(0, 0, 2, 0, 20),
      each(Step.lay_up(2, 0), :lay_up(2, 6), :plan_move(2, far, 0)),
      :undo_cut(0, 0),
      :plan_move(2, near, 0),
    ])
  })
}

test "a season of corrections shows what a slow model expects" {
  with_boss(boss => {
    by_boss = each(false, true)
    seen = play(boss, [
      :normals(1, 5),
      :send(0, [0, 2, none], 10),
      :correct_farm(1, by_boss, 1, 0, none),
      :correct_farm(0, by_boss, none, none, far),
      :pass_day,
      :cut(0, 0, 0, 0, 40),
      :correct_farm(0, by_boss, 2, 1, near),
      :correct_farm(0, by_boss, 2, 1, far),
      :undo_cut(0, 0),
      :correct_farm(0, by_boss, none, 0, near),
      :restart(1),
      :correct_farm(2, by_boss, none, none, none),
    ])

    expect seen.has("booking")
  })
}

test "a season with every kind of slip shows what a slow model expects" {
  with_boss(boss => {
    seen = play(boss, [
      :weather(1, 3, 80, 86, 200),
      :normals(0, 5),
      :normals(0, 18),
      :withdraw(2, 0),
      :lay_up(0, 10),
      :retire(1),
      :lay_up(0, 0),
      :pass_day,
      :pass_day,
      :pass_day,
      :cut(1, 0, 0, 0, 20),
      :undo_cut(1, 0),
      :sow(2, 10, :loam, 50, 40),
      :send(0, [2, none, none], 10),
    ])

    triggers: List<Text> = ["booking", "cut", "machine", "new_day", "run", "weather"]
    expect seen == Set.of(triggers + promise.Reason.all.map(reason => "{reason.name}"))
  })
}
