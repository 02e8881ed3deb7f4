# The scripts here source this. It leaves them in a new, temporary project that has added the package.
set -eu

package=$PWD
work=$(mktemp -d)
trap 'rm -rf "$work"' EXIT

stet new "$work/app" tool empty
cd "$work/app"
rm -f src/main.tests
stet add "$package" local/weekpaint
