#!/bin/sh
# Checks that the README's create and add_scroll can't lose a saved layout.
. test/support/readme.sh
build_from_readme create add_scroll
source_of add_scroll | sed 's/"scroll"/"zoom"/' | build_as add_zoom

new_case "each runs just once"
prints create "8141 is key [1, 65]"
prints add_scroll "24575 of 65536 words free, for a payload of up to 14 bits"
refuses create
refuses add_scroll

new_case "a missing layout isn't extended"
refuses add_scroll

for round in $(seq 20); do
  new_case "two extensions at the same time are both kept, round $round"
  create > /dev/null
  add_scroll > /dev/null &
  add_zoom > /dev/null || report "add_zoom failed beside add_scroll"
  wait $! || report "add_scroll failed beside add_zoom"
  grep -q '"scroll"' events.json && grep -q '"zoom"' events.json || report "an extension was lost"
done

exit $status
