#!/bin/sh
# Runs README.md's example, and checks that it prints what README.md shows.
set -e

fenced() { sed -n "/^\`\`\`$1\$/,/^\`\`\`\$/p" README.md | sed '/^```/d'; }

mkdir -p tmp/readme
trap 'rm -r tmp/readme' EXIT

# Inside this project, the package goes by its own name.
fenced stet | sed 's|local/compand|compand|' > tmp/readme/main.stet
stet run tmp/readme/main.stet > tmp/readme/printed.txt
fenced text | diff - tmp/readme/printed.txt
