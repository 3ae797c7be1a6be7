#!/bin/sh
# Runs contrast.tests with forced colors, dark and then light. A page test can't turn those on, so
# this starts Chromium with them.
set -e
cd ..
browser=${CHROME:-${CHROME_PATH:-chromium}}
wrapper=$(mktemp)
trap 'rm -f "$wrapper"' EXIT
chmod +x "$wrapper"

# The second argument is the theme's background in base64, which shows that the theme was in force.
try_theme() {
  printf '#!/bin/sh\nexec "%s" "$@" %s\n' "$browser" "$1" > "$wrapper"
  CHROME=$wrapper stet test --browser --scripts site/src/contrast.tests
  echo '{"args":["contrast-record",0,0,1,1]}' | site/host/screenshots.mjs | grep -F "$2"
}

try_theme "--force-high-contrast --force-dark-mode" EhIS
try_theme "--force-high-contrast" ////
