#!/bin/sh
# Checks that README.md's example prints what's shown below it. Adding the package to another project
# takes minutes, so the example imports it from here.
set -e
mkdir -p tmp
trap 'rm -f tmp/readme.stet tmp/readme.txt' EXIT

block() { sed -n "/^\`\`\`$1\$/,/^\`\`\`\$/p" README.md | grep -v '^```'; }

block stet | sed 's|robots/reach|reach|' > tmp/readme.stet
stet run tmp/readme.stet > tmp/readme.txt
block text | diff - tmp/readme.txt
