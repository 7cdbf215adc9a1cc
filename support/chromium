#!/bin/sh
# Starts the browser that $REAL_CHROME names, for test/play.sh, with its network service in the main process.
# Stet kills only that process, and at once removes the profile. A separate network service outlives it, and saves
# "Network Persistent State" there, so the removal can fail with ENOTEMPTY though the page was fine.
exec "$REAL_CHROME" --enable-features=NetworkServiceInProcess2 "$@"
