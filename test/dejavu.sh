#!/bin/sh
# Reads the tapes again in a browser whose only font is DejaVu Sans, which is a wide one.
set -e
fonts=$(mktemp -d)
trap 'rm -r "$fonts"' EXIT
for style in Book Bold; do
  cp "$(fc-list --format '%{file}\n' "DejaVu Sans:style=$style:width=100" | head -n 1)" "$fonts"
done

echo "<fontconfig><dir>$fonts</dir><cachedir>$fonts/cache</cachedir></fontconfig>" > "$fonts/fonts.conf"
FONTCONFIG_FILE="$fonts/fonts.conf" stet test --thorough site/src/lettering.tests
