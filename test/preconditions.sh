#!/bin/sh
# Fails if a `pub` function has a `proved require`, even in a private module. With just one, every
# program that imports the package has to prove each `proved require` that it reaches, for its own
# types, and can't be released if a proof isn't found. slow/no_claims.sh tries real releases.
set -eu

cd "$(dirname "$0")/.."
awk '
  /^([a-z]+ )*fn / { is_pub = /^pub / }
  is_pub && /^ +proved require / { print FILENAME ":" FNR ": importers would have to prove this"; found = 1 }
  END { exit found }
' ./*.stet core/*.stet core/*/*.stet core/*/*/*.stet proofs/*.stet
