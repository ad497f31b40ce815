#!/bin/sh
# Does what the README's "Getting started" says, and expects each program to print what it shows.
. test/support/readme.sh

# Prints the lines of the README's blocks of this kind.
blocks() {
  awk -v fence='```'"$1" '/^```/ { inside = $0 == fence; next } inside' "$package/README.md"
}

new_case "getting started"
ln -s "$package" oneword
eval "$(blocks sh)"
for program in create add_scroll read_words; do source_of $program > src/$program.stet; done

blocks console > "$work/shown.txt"
sed -n 's/^\$ //p' "$work/shown.txt" | while read -r command; do
  echo "\$ $command"
  $command
done > "$work/printed.txt"

[ -s "$work/printed.txt" ] || report "no program was run"
diff "$work/shown.txt" "$work/printed.txt" >&2 || report "the programs printed something else"

exit $status
