#!/bin/sh
# Takes one field from booking to harvest on the built server, with a kill on the way.
set -e

start() {
  BOSS_NAME=chief BOSS_PASSWORD='a long password' "$PROGRAM" >>server.log 2>&1 &
  server=$!
  curl -sf --retry 30 --retry-connrefused --retry-delay 1 "$URL/healthz" >/dev/null
}

# call TOKEN PATH [JSON]
call() {
  curl -sS --fail-with-body "$URL$2" -H "Authorization: Bearer $1" ${3:+--json "$3"}
}

first() { grep -o "\"$1\":\"[^\"]*\"" | head -n 1 | cut -d '"' -f 4; }

# The crew's date, which changes at 15:00 UTC, some days from now.
day() { date -u -d "@$(($(date +%s) - 15 * 3600 + $1 * 86400))" +%F; }

trap 'kill $server 2>/dev/null || true' EXIT
start
boss=$(curl -sf "$URL/login" --json '{"name":"chief","password":"a long password"}' | first token)
ann=$(curl -sf "$URL/join" --json '{"name":"ann","password":"another long one"}' | first token)
call "$boss" /approvals '{"name":"ann","approved":true}'

place='"place":{"latitude":37.6,"longitude":-98.7}'
station=$(call "$boss" /stations '{"name":"Pratt","normals":[82,82,82,82,82,82,82,82,82,82,82,82]}' | first id)
machine=$(call "$boss" /machines '{"name":"Red","acres_per_hour":12,"road_mph":15,'"$place}" | first id)
farm=$(call "$ann" /farms '{"name":"Home","station":"'"$station\",$place}" | first id)

# At 50 degree days a day, spring wheat takes 66 days.
ripe=$(day 5)
field=$(call "$ann" "/farms/$farm/fields" '{"name":"North","acres":160,"sown":"'"$(day -61)"'",
  "wheat":"spring","soil":"loam","bushels_per_acre":40}' | first id)
test "$(call "$ann" "/farms/$farm" | first arrival)" = "$ripe"

call "$boss" "/stations/$station/weather" '{"days":[{"date":"'"$ripe"'","low":70,"high":86,"rain":1}]}'
kill -9 $server
wait $server || true
start
test "$(call "$ann" "/farms/$farm" | first reason)" = too_wet
call "$boss" /delays | grep -q '"added_loss_bushels":48.0'

call "$boss" "/farms/$farm/fields/$field/cuts" '{"machine":"'"$machine"'","date":"'"$(day 0)"'","acres":100}' >/dev/null
call "$ann" "/farms/$farm" | grep -q '"acres":160.0,"acres_cut":100.0,"acres_remaining":60.0'

kill $server
wait $server
