// The routes for the crew's day.
import error
import json { Json }
import time
import server/http { Request, Response, SignedIn, Staff }
import server/verbs { Verbs }
import ./calendar
import ./revision
import ./state { database }

pub fn add_routes(edit router: http.Router<Text>) {
  router.read("GET /today", show)
  router.write("PUT /today", start_day)
}

data Today is Json { date: time.Date }

fn show(_: SignedIn<Text>) -> Today {
  Today { date: calendar.date_of(database.state().today(Clock.now())) }
}

fn start_day(boss: Staff<Text>, request: Request, form: Today) -> Response {
  database.write(request, boss, (state, tx) => {
    (day, today) = (form.date.day_number(), state.today(tx.now))
    if day != today {
      if day != today + 1 or not calendar.may_start(day, tx.now) {
        fail error.conflict(
          "only the next day can be started, from 06:00 UTC on its date",
          code: "wrong_day",
        )
      }

      revision.begin_day(edit state, tx.now, day)
    }

    http.json_of(200, form)
  })
}
