#!/bin/sh
# README.md's audit prints what README.md says that it does.
set -eu

mkdir -p tmp
trap 'rm -f tmp/readme_audit.stet' EXIT

# Prints README.md's code block in the language $1.
block() {
  sed -n "/^\`\`\`$1\$/,/^\`\`\`\$/p" README.md | sed '1d;$d'
}

# Inside its own folder, the package is imported without a scope.
block stet | sed 's|^import survey/|import |' > tmp/readme_audit.stet
printed=$(stet run tmp/readme_audit.stet)
if [ "$printed" != "$(block text)" ]; then
  printf "README.md's example printed:\n%s\n" "$printed"
  exit 1
fi
