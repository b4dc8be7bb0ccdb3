#!/bin/sh
# Runs README.md's example, and checks that it prints what README.md shows.
set -eu

block() { sed -n "/^\`\`\`$1\$/,/^\`\`\`\$/p" README.md | sed '1d;$d'; }

# Inside the package, it's imported without the scope that a user adds it under.
mkdir -p tmp/readme
block stet | sed 's|^import signals/emd$|import emd|' > tmp/readme/main.stet
block text > tmp/readme/shown.txt
stet run tmp/readme/main.stet > tmp/readme/printed.txt
diff tmp/readme/shown.txt tmp/readme/printed.txt
