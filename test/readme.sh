#!/bin/sh
# Builds the programs in README.md as a user would. Checks that those that save a layout can't lose
# one, that the third catches one that doesn't continue the last release's, that the fourth can be
# run twice and retires only what it means to, that the fifth catches a layout that doesn't match
# its list, and that the last two rename a field and check the result against an earlier release.
. test/support/common.sh

# Prints the README's nth program.
example() {
  awk -v n="$1" '/^```/ { inside = /stet/ && ++seen == n; next } inside' "$package/README.md"
}

# Builds the program on standard input under the given name.
build() {
  cat > user/src/main.stet
  stet_in user needs src/main.stet --fix
  stet_in user build src/main.stet --dev -o "../$1"
}

mkdir user
stet_in user new . tool empty
stet_in user add "$package" local/oneword
example 1 | build create
example 2 | build add_scroll
example 2 | sed 's/"scroll"/"zoom"/' | build add_zoom
example 3 | build check
example 4 | build follow
example 4 | sed 's/Variant("key"/Variant("Key"/' | build follow_typo
example 5 | build start
example 6 | build rename
example 7 | build check_renamed
build_change

[ "$(./create)" = "8141 is key [1, 65]" ] || report "the first program printed something else"
[ "$(./add_scroll)" = "24575 of 65536 words free, for a payload of up to 14 bits" ] ||
  report "the second program printed something else"

cp events.json extended.json
for program in create add_scroll; do
  if "./$program" > /dev/null 2>&1; then report "$program wasn't refused the second time"; fi
  cmp -s events.json extended.json || report "running $program again changed the saved layout"
  cp extended.json events.json
done

rm events.json
if ./add_scroll > /dev/null 2>&1 || [ -e events.json ]; then
  report "a missing layout was extended"
fi

for round in $(seq 20); do
  rm -f events.json
  ./create > /dev/null
  ./add_scroll > /dev/null &
  ./add_zoom > /dev/null || report "add_zoom failed beside add_scroll"
  wait $! || report "add_scroll failed beside add_zoom"
  if ! grep -q '"scroll"' events.json || ! grep -q '"zoom"' events.json; then
    report "of two extensions at the same time, one was lost in round $round"
    break
  fi
done

rm events.json
./create > /dev/null
if ./check > /dev/null 2>&1; then report "the check passed with no released layout"; fi

cp events.json first.json
cp events.json released.json
./add_scroll > /dev/null
[ "$(./check)" = "events.json continues released.json" ] || report "an extension didn't pass the check"

# Release scroll, and then add zoom to a copy from before it.
cp events.json released.json
cp first.json events.json
./add_zoom > /dev/null
code=0
./check > check.out 2> check.err || code=$?
if [ $code != 1 ] || [ -s check.out ] || ! grep -q 'scroll is replaced by zoom' check.err; then
  report "the check didn't fail with its reason after an old copy was extended"
fi

rm events.json
if ./follow > /dev/null 2>&1 || [ -e events.json ]; then
  report "a missing layout followed a list"
fi

cp first.json events.json
code=0
./start 2> start.err || code=$?
if [ $code != 1 ] || ! grep -q 'added scroll; revised key; retired quit' start.err; then
  report "the check at startup didn't fail with the changes"
fi
cmp -s events.json first.json || report "the check at startup changed the saved layout"

rest="8191 of 65536 words free, for a payload of up to 12 bits
8141 is now c441"
[ "$(./follow)" = "added scroll; revised key; retired quit; $rest" ] ||
  report "following the list printed something else"
cp events.json followed.json
[ "$(./follow)" = "no changes; $rest" ] || report "following the list again printed something else"
cmp -s events.json followed.json || report "following the list again changed the saved layout"
./start || report "the check at startup failed after the list was followed"

for round in $(seq 20); do
  cp first.json events.json
  ./follow > one.out &
  ./follow > other.out || report "follow failed beside another"
  wait $! || report "follow failed beside another"
  if [ "$(cat one.out other.out | grep -c 'no changes')" != 1 ] || ! cmp -s events.json followed.json; then
    report "two runs of follow at the same time didn't take turns in round $round"
    break
  fi
done

# Runs a program that follows a list, which must refuse to retire just the names that come after it.
refuses_to_retire() {
  program=$1
  shift
  cp events.json before.json
  code=0
  "./$program" > follow.out 2> follow.err || code=$?
  [ $code = 1 ] && [ ! -s follow.out ] || report "$program didn't refuse to retire $*"
  [ "$(sed -n "s/^won't retire //p" follow.err)" = "$(printf '%s\n' "$@")" ] ||
    report "$program didn't name just $*"
  cmp -s events.json before.json || report "$program changed the layout, with $* not in its list"
}

cp first.json events.json
refuses_to_retire follow_typo key
if grep -q quit follow.err; then report "quit was named, though it's meant to be retired"; fi

cp first.json events.json
change add:zoom:4 add:pause
refuses_to_retire follow zoom pause

# None of these is in the list, and each may be absent, in use or retired. Only quit may go.
for mix in $(seq 0 242); do
  changes=
  unmeant=
  digits=$mix
  for name in Key qui quit quitting zoom; do
    case $((digits % 3)) in
      1)
        changes="$changes add:$name"
        [ $name = quit ] || unmeant="$unmeant $name"
        ;;
      2) changes="$changes add:$name retire:$name" ;;
    esac
    digits=$((digits / 3))
  done

  rm events.json
  change $changes
  if [ -n "$unmeant" ]; then
    refuses_to_retire follow $unmeant
  else
    ./follow > /dev/null && ./start || report "the list wasn't followed after $changes"
  fi
done

# These are too many for one line of the log.
cp first.json events.json
change $(seq -f add:variant_%g 500)
refuses_to_retire follow $(seq -f variant_%g 500)

cp followed.json events.json
cp first.json released.json
sed 's/"code"/"scancode"/' followed.json > renamed.json
[ "$(./rename)" = "8141 has scancode 65" ] || report "the rename printed something else"
cmp -s events.json renamed.json || report "the rename didn't change just the field's name"
if ./rename > /dev/null 2>&1; then report "the rename wasn't refused the second time"; fi
cmp -s events.json renamed.json || report "renaming again changed the saved layout"

if ./check 2> check.err || ! grep -q "key's fields differ" check.err; then
  report "the check didn't fail against a release without the rename"
fi
[ "$(./check_renamed)" = "events.json continues released.json" ] ||
  report "the check didn't pass against a release with the same rename"
cmp -s released.json first.json || report "the check changed the released layout"

exit $status
