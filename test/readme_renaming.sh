#!/bin/sh
# Checks that the README's rename_code changes only a name, and that check_renamed then passes.
. test/support/readme.sh
build_from_readme create follow_list rename_code check_release check_renamed

new_case "the field is renamed in both versions, and just once"
create > /dev/null
follow_list > /dev/null
sed 's/"code"/"scancode"/' events.json > expected.json
prints rename_code "8141 has scancode 65"
cmp -s events.json expected.json || report "something else changed"
refuses rename_code

new_case "an earlier release needs the same rename"
create > /dev/null
cp events.json first.json
cp events.json released.json
follow_list > /dev/null
rename_code > /dev/null
refuses check_release "key's fields differ"
prints check_renamed "events.json continues released.json"
cmp -s released.json first.json || report "the check changed the released layout"

exit $status
