#!/bin/sh
# Follows README.md's examples in new projects, as a newcomer would, and checks what they print.
set -eu

package=$PWD
work=$(mktemp -d)
trap 'rm -rf "$work"' EXIT

# Prints the fenced block of kind $2 that's under the heading $1, and fails if there's none.
block() {
  awk -v heading="## $1" -v fence="\`\`\`$2" '
    /^## / { is_here = $0 == heading }
    /^```$/ { is_inside = 0 }
    is_inside { print; found = 1 }
    is_here && $0 == fence { is_inside = 1 }
    END { exit !found }
  ' "$package/README.md"
}

# Makes a new project with README.md's commands, and puts the program of section $1 in it.
start() {
  cd "$(mktemp -d "$work/XXXXXX")"
  commands=$(block "Comparing two models" sh)
  eval "$(echo "$commands" | sed 's|PATH/TO/THIS/FOLDER|"$package"|')"
  block "$1" stet > src/main.stet
}

# Adds the line of section $1 to the limits of src/main.stet.
allow() {
  line=$(block "$1" text)
  awk -v line="$line" '{ print } $0 == "limits src/main.stet" { print line }' package.stet > edited
  mv edited package.stet
}

# Runs the commands of section $1, which have to print just what it shows.
check() {
  block "$1" console > "$work/shown"
  sed -n 's/^\$ //p' "$work/shown" | while read -r command; do
    echo "\$ $command"
    sh -c "$command" < /dev/null
  done > "$work/printed"
  diff "$work/shown" "$work/printed"
}

start "Comparing two models"
check "Comparing two models"

start "A long run in pieces"
allow "A long run in pieces"
check "A long run in pieces"
# It prints the same when its file is already there.
test -s run.txt
check "A long run in pieces"

start "Saving jobs to a folder"
allow "Saving jobs to a folder"
check "Saving jobs to a folder"
test -s saves/1-100000.txt

mkdir src/merge
block "Merging the folder" stet > src/merge/main.stet
block "Merging the folder" text >> package.stet
check "Merging the folder"
