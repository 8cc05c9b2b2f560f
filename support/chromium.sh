#!/bin/sh
# Starts Chromium for test/play.sh, with its network service inside the browser's own process.
# screenshots.mjs kills that process, and then deletes its profile. A separate network service
# outlives it and saves "Network Persistent State" there, which now and then fails the deletion.
exec "$REAL_CHROME" --enable-features=NetworkServiceInProcess2 "$@"
