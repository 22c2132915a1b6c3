#!/bin/sh
# Runs the built program, $PROGRAM, on each example. It starts in an empty folder.
set -eu
examples=$(dirname "$0")/../examples

for plan in "$examples"/*.txt; do
  "$PROGRAM" "$plan" --out made > summary
  for picture in quilt gray recipes; do
    python3 -c 'import sys, xml.dom.minidom as xml; xml.parse(sys.argv[1])' "made/$picture.svg"
  done
done
