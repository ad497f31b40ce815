#!/bin/sh
# Checks that with the setting in README.md, Git never merges two branches' saved layouts.
set -eu

if ! command -v git > /dev/null; then
  echo "git isn't installed" > "$SKIP_FILE"
  exit 0
fi

package=$PWD
work=$(mktemp -d)
trap 'rm -rf "$work"' EXIT
stet build test/merging/change.stet --dev -o "$work/change" > "$work/stet.log" 2>&1 ||
  { cat "$work/stet.log" >&2; exit 1; }

status=0
report() {
  echo "$1" >&2
  status=1
}

# Only the README's setting may count, and only this repository may change.
unset $(git rev-parse --local-env-vars)
export HOME="$work" XDG_CONFIG_HOME="$work" GIT_CONFIG_NOSYSTEM=1 GIT_ATTR_NOSYSTEM=1
mkdir "$work/repository"
cd "$work/repository"
git -c init.defaultBranch=base init -q
git config user.name tester
git config user.email tester@example.com

awk '/^```/ { inside = /gitattributes/; next } inside' "$package/README.md" > .gitattributes
../change create
cp events.json released.json
git add .
git commit -qm base

# Each change has a branch, which also releases it.
changes="add_pause add_zoom rename_x retire_click retire_quit retire_key widen_key follow_list swap_fields"
for change in $changes; do
  git checkout -qb $change base
  ../change $change
  cp events.json released.json
  git commit -qam $change
done

git checkout -qb other_work base
echo text > other.txt
git add .
git commit -qm other_work

# Merges the second branch into a copy of the first.
merge() {
  git reset -q --hard
  git checkout -q --detach "$1"
  git merge --no-edit "$2" > ../git.log 2>&1
}

# Whatever two branches changed, the merge stops at both files, and leaves them as ours had them.
for ours in $changes; do
  for theirs in $changes; do
    [ $ours != $theirs ] || continue
    merge $ours $theirs || true
    if [ "$(git diff --name-only --diff-filter=U | tr '\n' ' ')" != "events.json released.json " ]; then
      report "merging $theirs into $ours didn't stop at both layouts"
    elif ! git diff --quiet $ours; then
      report "merging $theirs into $ours changed a layout"
    fi
  done

  merge other_work $ours && git diff --quiet $ours -- events.json released.json ||
    report "$ours wasn't merged cleanly, though no other branch changed the layout"
done

exit $status
