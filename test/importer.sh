#!/bin/sh
# Tries handles from a separate project. Code in this one can compare them whether or not an
# importer can, so tests/handles.tests only shows that once it's run from outside.
set -eu

package=$PWD
importer=$(mktemp -d)
trap 'rm -rf "$importer"' EXIT
cd "$importer"
stet new . tool empty
stet add "$package" relay/slabs

for name in relay handles; do
  sed 's|^import slabs|import relay/slabs|' "$package/tests/$name.tests" > "src/$name.tests"
done
stet test src/handles.tests

# An importer can't make up a handle, or alter one.
expect_refused() {
  printf 'import relay/slabs { Handle }\n\npub fn misuse(edit handle: Handle) { %s }\n' "$1" \
    > src/misuse.stet
  if stet check src/misuse.stet > verdict 2>&1 || ! grep -q 'error: private-field' verdict; then
    echo "this should be refused for using a private field: $1"
    cat verdict
    exit 1
  fi
}

expect_refused 'handle = Handle { entry: 0, serial: 1 }'
expect_refused 'handle = Handle { ..handle, serial: 1 }'
expect_refused 'handle.entry = 0'
expect_refused 'handle.serial = 1'
