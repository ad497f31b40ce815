# For the scripts that try the programs in README.md. Each program begins with a comment that gives
# its path, and is built in a project that has added the package, as a user's would.
. test/support/common.sh

mkdir user
stet_in user new . tool empty
stet_in user add "$package" local/oneword

# Prints the README's program of this name.
source_of() {
  awk -v first="// src/$1.stet" '$0 == first { inside = 1 } /^```/ { inside = 0 } inside' "$package/README.md"
}

# Builds the program on standard input under the given name.
build_as() {
  cat > "$work/user/src/main.stet"
  stet_in "$work/user" needs src/main.stet --fix
  stet_in "$work/user" build src/main.stet --dev -o "$work/programs/$1"
}

build_from_readme() {
  for program in "$@"; do source_of "$program" | build_as "$program"; done
}

# Starts a case in an empty folder, so that it can't depend on what another left.
new_case() {
  case_title=$1
  cd "$(mktemp -d "$work/case.XXXXXX")"
}

# Expects the program to print just this.
prints() {
  printed=$("$1") || report "$1 failed"
  [ "$printed" = "$2" ] || report "$1 printed something else: $printed"
}

# Expects the program to exit with 1, print nothing, and leave events.json as it was, or absent.
# What it logs is kept in refusal.log, and must have any reason that's given.
refuses() {
  before=$(cksum events.json 2>&1 || true)
  code=0
  printed=$("$1" 2> refusal.log) || code=$?
  [ $code = 1 ] && [ -z "$printed" ] || report "$1 wasn't refused"
  [ "$(cksum events.json 2>&1)" = "$before" ] || report "$1 changed the saved layout"
  [ $# = 1 ] || grep -qF "$2" refusal.log || report "$1 didn't log: $2"
}
