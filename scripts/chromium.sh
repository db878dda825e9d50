#!/bin/sh
# Starts $REAL_CHROME for test/play.sh, with a new profile in place of the one that it's given.
#
# Stet's screenshot script kills Chromium's main process, and removes the given profile at once. On a
# busy machine Chromium's helpers are still writing there, and the script fails with ENOTEMPTY.
# The new profile is in TMPDIR, which `stet test` removes afterward.
profile=$(mktemp -d) || exit
for argument; do
  shift
  case $argument in
    --user-data-dir=*) set -- "$@" "--user-data-dir=$profile" ;;
    *) set -- "$@" "$argument" ;;
  esac
done
exec "$REAL_CHROME" "$@"
