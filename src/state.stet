// The stored data, and the rules that every change to it has to pass.
import server/saved_state { Tx }
import server/store
import ./calendar { Day }
import ./weather { Normals, Reading }

pub const boss_role = 1

pub type Name = Text where 1 <= it.size <= 200

// A place whose weather the boss enters. It stands for the farms around it.
pub data Station { name: Name, normals: Normals }

pub type State {
  pub stations: store.Table<Text, Station> = store.Table(),
  pub readings: store.Table<(Text, Day), Reading> = store.Table(),  // by station and day
}

pub State is store.Tables

pub const database = saved_state.Database<State>.new()

pub State is saved_state.Stored {
  keeps_members = true

  fn rules(before: State, after: State, edit tx: Tx) {
    // A new table won't compile until it's listed here. Give it a rule, or write `name: _`.
    State { stations, readings } = after

    is_boss = tx.role >= boss_role
    by_boss = stations.all_changes(before.stations, (_, _, _) => is_boss)
      and readings.all_changes(before.readings, (_, _, _) => is_boss)
    tx.guard_rule("only the boss changes stations and weather", by_boss)

    tx.guard_rule(
      "there are at most 50 stations",
      stations.size() <= 50,
      message: "There are too many stations.",
    )
  }
}
