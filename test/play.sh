#!/bin/sh
# Starts the built server, opens its first screen in Chromium, and saves a picture in tmp/frames.png.
# It fails on a 500, or if the page is blank, or logs or throws an error.
# It's skipped if Chromium doesn't start. To have it fail instead, as in CI, remove --skip-without-chromium.
cd "$(dirname "$0")/.." || exit

# Chromium's child processes outlive it by a moment, and may still write to its profile while the
# screenshot script removes that folder, which fails with ENOTEMPTY. So Chromium is started through
# a wrapper that keeps its profile in tmp/play, which isn't removed until the next run.
if REAL_CHROME=$(command -v "${CHROME:-${CHROME_PATH:-chromium}}"); then
  export REAL_CHROME PLAY_PROFILE="$PWD/tmp/play/profile" CHROME="$PWD/tmp/play/chromium"
  rm -rf tmp/play && mkdir -p tmp/play || exit
  cat > "$CHROME" <<'END'
#!/bin/sh
for arg; do
  shift
  case $arg in --user-data-dir=*) arg="--user-data-dir=$PLAY_PROFILE" ;; esac
  set -- "$@" "$arg"
done
exec "$REAL_CHROME" "$@"
END
  chmod +x "$CHROME" || exit
fi

exec node "$STET_ROOT/web/browser/screenshots.mjs" --skip-without-chromium "$PROGRAM" tmp/frames.png
