// A farm's record, as its farmer and the boss are sent it.
import json { Json }
import ./access { Viewer }
import ./roads { Place }
import ./state { State }

pub data FarmView { id: Text, name: Text, station: Text, place: Place }
pub FarmView is Json { writes_null = true }

pub fn farm_view(state: State, viewer: Viewer, id: Str) -> FarmView {
  farm = viewer.farm(state, id)
  FarmView { id, name: farm.name, station: farm.station, place: farm.place }
}
