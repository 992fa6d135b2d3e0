#!/bin/sh
# Starts the built server, opens its first screen in Chromium, and saves a picture in tmp/frames.png.
# It fails on a 500, or if the page is blank, or logs or throws an error.
# It's skipped if Chromium doesn't start. To have it fail instead, as in CI, remove --skip-without-chromium.
cd "$(dirname "$0")/.." || exit

# The last line deletes Chromium's profile as soon as Chromium exits. On a busy machine that fails,
# since its helper processes are still writing there. So this wrapper gives it a different profile,
# in TMPDIR, which stet clears after the script has ended.
if REAL_CHROME=$(command -v "${CHROME:-${CHROME_PATH:-chromium}}"); then
  CHROME=$(mktemp) || exit
  cat > "$CHROME" <<'END'
#!/bin/sh
for arg; do
  shift
  case $arg in --user-data-dir=*) arg=--user-data-dir=$(mktemp -d) || exit ;; esac
  set -- "$@" "$arg"
done
exec "$REAL_CHROME" "$@"
END
  chmod +x "$CHROME" || exit
  export CHROME REAL_CHROME
fi

exec node "$STET_ROOT/web/browser/screenshots.mjs" --skip-without-chromium "$PROGRAM" tmp/frames.png
