#!/bin/sh
# Checks that with the setting in README.md, Git never merges two branches' saved layouts.
set -eu

if ! command -v git > /dev/null; then
  echo "git isn't installed" > "$SKIP_FILE"
  exit 0
fi

package=$PWD
work=$(mktemp -d)
trap 'rm -rf "$work"' EXIT
stet build test/merging/change.stet --dev -o "$work/change" > "$work/stet.log" 2>&1 ||
  { cat "$work/stet.log" >&2; exit 1; }

status=0
report() {
  echo "$1" >&2
  status=1
}

# Only the README's setting may count, and only this repository may change.
unset $(git rev-parse --local-env-vars)
export HOME="$work" XDG_CONFIG_HOME="$work" GIT_CONFIG_NOSYSTEM=1 GIT_ATTR_NOSYSTEM=1
mkdir "$work/repository"
cd "$work/repository"
git -c init.defaultBranch=base init -q
git config user.name tester
git config user.email tester@example.com

awk '/^```/ { inside = /gitattributes/; next } inside' "$package/README.md" > .gitattributes
../change create
git add .
git commit -qm base

for change in retire_key widen_key follow_list swap_fields; do
  git checkout -qb $change base
  ../change $change
  git commit -qam $change
done

git checkout -qb other_work base
echo text > other.txt
git add .
git commit -qm other_work

# Merges the second branch into a copy of the first.
merge() {
  git reset -q --hard
  git checkout -q --detach "$1"
  git merge --no-edit "$2" > ../git.log 2>&1
}

# The merge must stop at the layout, and leave it as the first branch had it.
conflicts() {
  if merge "$1" "$2" || [ "$(git diff --name-only --diff-filter=U)" != events.json ]; then
    report "merging $2 into $1 didn't stop at events.json"
  elif ! git show "$1:events.json" | cmp -s - events.json; then
    report "merging $2 into $1 changed events.json"
  fi
}

conflicts retire_key widen_key
conflicts swap_fields follow_list

merge other_work widen_key && git diff --quiet widen_key -- events.json ||
  report "a layout that only one branch changed wasn't merged cleanly"

exit $status
