# Each shell script starts by reading this, which moves it to a temporary folder, and ends with
# `exit $status`.
set -eu

package=$PWD
work=$(mktemp -d)
trap 'rm -rf "$work"' EXIT
cd "$work"

# The programs that a script builds go here, and are run by name.
mkdir programs
PATH="$work/programs:$PATH"

status=0
case_title=
report() {
  echo "${case_title:+$case_title: }$1" >&2
  status=1
}

# Runs stet in a folder, and only shows what it printed if it fails.
stet_in() {
  (cd "$1" && shift && stet "$@") > "$work/stet.log" 2>&1 || { cat "$work/stet.log" >&2; exit 1; }
}

build_change() {
  stet_in "$package" build test/support/change.stet --dev -o "$work/programs/change"
}
