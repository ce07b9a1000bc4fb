// Plays drawn entries for one machine, and checks where it is against NOTES.md's words.
import ./field { Cut }
import ./roads { Latitude }

type Offset = Int where -2 <= it <= 4
type DaysAgo = Int where 0 <= it <= 2
type North = Int where 0 <= it <= 3

type Entry = pass_day | cut(North, DaysAgo) | undo_cut | change(North?, available_in: Offset?)

// A cut, which has an id, or a move.
data Stay { day: Day, place: Place, cut_id: Text? = none }

const added_on = 10

fn at(north: North) -> Place { Place { latitude: Latitude(37 + north), longitude: -99 } }

test "a machine is wherever its latest cut or move puts it, from the day that it's added" (
  available_in: Offset,
  entries: List<Entry>,
) {
  var today: Day = added_on, available_from = added_on + available_in
  var machine = MachineForm {
    name: "Red",
    acres_per_hour: 10,
    road_mph: 10,
    place: at(3),
    available_from: calendar.date_of(available_from),
  }.machine(today)

  var stays: List<Stay> = [Stay { day: min(added_on, available_from), place: at(3) }]
  for number, entry in entries {
    match entry {
      :pass_day => today += 1
      :cut(north, days_ago) => {
        cut = Cut { id: "{number}", machine: "red", day: today - days_ago, acres: 10 }
        machine.track.add_cut(cut, at(north), today)
        stays.push(Stay { day: cut.day, place: at(north), cut_id: cut.id })
      }
      :undo_cut => {
        undone = stays.remove(stays.find_last_where(stay => stay.cut_id is not none) else continue)
        if undone.cut_id is some(id) { machine.track.remove_cut(id) }
      }
      :change(north, offset) => {
        var form = MachineForm.of(machine)
        if north is some(degrees) { form.place = at(degrees) }
        if offset is some(days) {
          available_from = today + days
          form.available_from = calendar.date_of(available_from)
        }

        if form.place != machine.track.place() or stays.any(stay => stay.day > today) {
          stays.retain(stay => stay.day <= today)
          stays.push(Stay { day: max(available_from, today), place: form.place })
        }

        machine = form.revised(machine, today)
      }
    }

    expect machine.track.place() == stays.sorted_by(stay => stay.day)[stays.size - 1].place
    expect max(machine.available_from, today) == max(available_from, today)
  }
}
