#!/bin/sh
# Tries handles and reservations from a separate project. Code in this one can compare them whether
# or not an importer can, so their tests only show that once they're run from outside.
set -eu

package=$PWD
importer=$(mktemp -d)
trap 'rm -rf "$importer"' EXIT
cd "$importer"
stet new . tool empty
stet add "$package" relay/slabs

suites='handles batches urgency recipients retries summaries errors'
for name in relay $suites; do
  sed 's|^import slabs|import relay/slabs|' "$package/tests/$name.tests" > "src/$name.tests"
done
for name in $suites; do
  stet test "src/$name.tests"
done

# Each program in README.md prints just what's shown after it.
readme_block() {
  awk -v fence="\`\`\`$1" -v wanted="$2" \
    '/^```/ { inside = ($0 == fence && ++seen == wanted); next } inside' "$package/README.md"
}

for number in 1 2; do
  readme_block stet $number > src/main.stet
  stet run src/main.stet > printed
  readme_block text $number | diff - printed
done

# An importer can't make up a handle or a reservation, or alter one.
expect_refused() {
  printf 'import relay/slabs { %s }\n\npub fn misuse(edit value: %s) { %s }\n' "$1" "$1" "$2" \
    > src/misuse.stet
  if stet check src/misuse.stet > verdict 2>&1 || ! grep -q 'error: private-field' verdict; then
    echo "this should be refused for using a private field: $2"
    cat verdict
    exit 1
  fi
}

for type in Handle Reservation; do
  expect_refused $type "value = $type { entry: 0, serial: 1 }"
  expect_refused $type "value = $type { ..value, serial: 1 }"
  expect_refused $type 'value.entry = 0'
  expect_refused $type 'value.serial = 1'
done
