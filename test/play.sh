#!/bin/sh
# Starts the built server, opens its first screen in Chromium, and saves a picture in tmp/frames.png.
# It fails on a 500, or if the page is blank, or logs or throws an error.
# It's skipped if Chromium doesn't start. To have it fail instead, as in CI, remove --skip-without-chromium.
cd "$(dirname "$0")/.." || exit
# support/chromium says why the browser is started through it.
for browser in "$CHROME" chromium chromium-browser google-chrome "$CHROME_PATH"; do
  if REAL_CHROME=$(command -v "$browser"); then
    export REAL_CHROME CHROME="$PWD/support/chromium"
    break
  fi
done
exec node "$STET_ROOT/web/browser/screenshots.mjs" --skip-without-chromium "$PROGRAM" tmp/frames.png
