#!/bin/bash
# Runs README.md's examples against the built server, and compares what they print with what it
# shows. PROGRAM is the server's path, and PORT is free.
set -eu
readme=$(dirname "$0")/../README.md

if ! command -v python3 > /dev/null || ! curl --help all 2> /dev/null | grep -e --json > /dev/null; then
  echo "the examples need Python 3, and a curl that has --json" > "$SKIP_FILE"
  exit 0
fi

# Prints the fenced blocks in these languages.
blocks() { sed -nE "/^\`\`\`($1)\$/,/^\`\`\`\$/{/^\`\`\`/!p;}" "$readme"; }

# Hides what README.md says will differ.
steady() { sed -E 's/[0-9]{4}-[0-9]{2}-[0-9]{2}/DATE/g; s/("zone"|"final"): [^,]*/\1/'; }

"$PROGRAM" > server.log 2>&1 &
server=$!
trap 'kill $server; wait $server' EXIT
curl -s --retry 30 --retry-connrefused --retry-delay 1 -o /dev/null "127.0.0.1:$PORT/healthz"

blocks sh > examples.sh
bash -eo pipefail examples.sh > printed
diff <(blocks 'json|text' | steady) <(steady < printed)
