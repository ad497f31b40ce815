#!/bin/sh
# Checks that the README's follow_list can be run twice and retires only what it means to, and that
# check_list catches a layout that doesn't match its list.
. test/support/readme.sh
build_from_readme create follow_list check_list
source_of follow_list | sed 's/Variant("key"/Variant("Key"/' | build_as follow_typo
build_change

# Runs a program that follows a list, which must refuse to retire just the names that come after it.
refuses_to_retire() {
  program=$1
  shift
  refuses "$program"
  [ "$(sed -n "s/^won't retire //p" refusal.log)" = "$(printf '%s\n' "$@")" ] ||
    report "$program didn't name just $*"
}

new_case "a missing layout doesn't follow the list"
refuses follow_list

new_case "check_list fails until the list is followed"
create > /dev/null
refuses check_list "added scroll; revised key; retired quit"
follow_list > /dev/null
prints check_list ""

new_case "following the list again changes nothing"
rest="8191 of 65536 words free, for a payload of up to 12 bits
8141 is now c441"
create > /dev/null
prints follow_list "added scroll; revised key; retired quit; $rest"
cp events.json followed.json
prints follow_list "no changes; $rest"
cmp -s events.json followed.json || report "the saved layout changed"

new_case "two runs at the same time take turns"
create > /dev/null
cp events.json first.json
follow_list > /dev/null
cp events.json followed.json
for round in $(seq 20); do
  cp first.json events.json
  follow_list > one.out &
  follow_list > other.out || report "follow_list failed beside another"
  wait $! || report "follow_list failed beside another"
  [ "$(cat one.out other.out | grep -c 'no changes')" = 1 ] && cmp -s events.json followed.json ||
    report "they didn't in round $round"
done

new_case "a typo retires nothing"
create > /dev/null
refuses_to_retire follow_typo key
if grep -q quit refusal.log; then report "quit was named, though it's meant to be retired"; fi

new_case "an out-of-date list retires nothing"
change create add:zoom:4 add:pause
refuses_to_retire follow_list zoom pause

new_case "every variant is named, even if they're too many for one line of the log"
change create $(seq -f add:variant_%g 500)
refuses_to_retire follow_list $(seq -f variant_%g 500)

# None of these is in the list, and each may be absent, in use or retired.
for mix in $(seq 0 242); do
  changes=
  unmeant=
  digits=$mix
  for name in Key qui quit quitting zoom; do
    case $((digits % 3)) in
      1)
        changes="$changes add:$name"
        [ $name = quit ] || unmeant="$unmeant $name"
        ;;
      2) changes="$changes add:$name retire:$name" ;;
    esac
    digits=$((digits / 3))
  done

  new_case "only quit may go after$changes"
  change $changes
  if [ -n "$unmeant" ]; then
    refuses_to_retire follow_list $unmeant
  else
    follow_list > /dev/null && check_list || report "the list wasn't followed"
  fi
done

exit $status
