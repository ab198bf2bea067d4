#!/bin/sh
# Tests the page as it is after 200 stones have sailed, which would take hours to reach by playing.
# A test can't hand the page a sea, so this works on a copy that opens on a staged one.
#
#     slow/long-visit.sh            # runs the tests in long-visit/tests.txt
#     slow/long-visit.sh profile    # times the frames of the last one
#
# SAILED=0 gives a profile to compare with.
set -eu
cd "$(dirname "$0")/.."
copy=$(mktemp -d)
trap 'rm -rf "$copy"' EXIT
git ls-files package.stet site | while read -r file; do
  mkdir -p "$copy/$(dirname "$file")"
  cp "$file" "$copy/$file"
done

source="$copy/site/src"
{ echo 'import ./reserve'; cat site/src/rules/population.stet slow/long-visit/population.txt; } > "$source/rules/population.stet"
cat slow/long-visit/sea.txt >> "$source/sea/sea.stet"
cp slow/long-visit/tests.txt "$source/long_visit.tests"
sed "s/^  @sea = fresh$/  fresh.stage_visit(${SAILED:-200})\n&/" site/src/world.stet > "$source/world.stet"

cd "$copy"
if [ "${1:-}" = profile ]; then
  stet profile site/src/long_visit.tests --only frames -v
else
  stet test site/src/long_visit.tests
fi
