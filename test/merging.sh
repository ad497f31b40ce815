#!/bin/sh
# Checks that with the setting in README.md, Git never merges two branches' saved layouts.
. test/support/common.sh

if ! command -v git > /dev/null; then
  echo "git isn't installed" > "$SKIP_FILE"
  exit 0
fi

build_change

# Only the README's setting may count, and only this repository may change.
unset $(git rev-parse --local-env-vars)
export HOME="$work" XDG_CONFIG_HOME="$work" GIT_CONFIG_NOSYSTEM=1 GIT_ATTR_NOSYSTEM=1
mkdir "$work/repository"
cd "$work/repository"
git -c init.defaultBranch=base init -q
git config user.name tester
git config user.email tester@example.com

awk '/^```/ { inside = /gitattributes/; next } inside' "$package/README.md" > .gitattributes
change create
cp events.json released.json
git add .
git commit -qm base

# Makes a branch that has the changes after its name, and also releases them.
branches=
branch() {
  name=$1
  shift
  git checkout -qb "$name" base
  change "$@"
  cp events.json released.json
  git commit -qam "$name"
  branches="$branches $name"
}

branch add_pause add:pause
branch add_zoom add:zoom:4
branch rename_x rename:click:x:left
branch retire_click retire:click
branch retire_quit retire:quit
branch retire_key retire:key
branch widen_key widen_key
branch follow_list follow_list
branch swap_fields rename:key:code:spare rename:key:modifiers:code rename:key:spare:modifiers

git checkout -qb other_work base
echo text > other.txt
git add .
git commit -qm other_work

# Merges the second branch into a copy of the first.
merge() {
  git reset -q --hard
  git checkout -q --detach "$1"
  git merge --no-edit "$2" > ../git.log 2>&1
}

# Whatever two branches changed, the merge stops at both files, and leaves them as ours had them.
for ours in $branches; do
  for theirs in $branches; do
    [ $ours != $theirs ] || continue
    merge $ours $theirs || true
    if [ "$(git diff --name-only --diff-filter=U | tr '\n' ' ')" != "events.json released.json " ]; then
      report "merging $theirs into $ours didn't stop at both layouts"
    elif ! git diff --quiet $ours; then
      report "merging $theirs into $ours changed a layout"
    fi
  done

  merge other_work $ours && git diff --quiet $ours -- events.json released.json ||
    report "$ours wasn't merged cleanly, though no other branch changed the layout"
done

exit $status
