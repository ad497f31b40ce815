#!/bin/sh
# Checks that the README's check_release catches a layout that doesn't continue the last release's.
. test/support/readme.sh
build_from_readme create add_scroll check_release
build_change

new_case "there has to be a released layout"
create > /dev/null
refuses check_release

new_case "an extension passes"
create > /dev/null
cp events.json released.json
add_scroll > /dev/null
prints check_release "events.json continues released.json"

new_case "an extension of a copy from before the release doesn't"
create > /dev/null
add_scroll > /dev/null
mv events.json released.json
change create add:zoom:12 retire:quit
refuses check_release "scroll is replaced by zoom"

exit $status
