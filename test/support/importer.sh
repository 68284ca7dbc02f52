# For the scripts that try the package as a user would. It makes a new project, with only the steps
# in README.md, and with a cache of its own, since proofs from an earlier run could hide a failure.

package=$PWD
work=$(mktemp -d)
trap 'rm -rf "$work"' EXIT
export STET_CACHE="$work/project/cache"

mkdir "$work/project"
(cd "$work/project" && stet new app tool empty && cd app && stet add "$package" climate/regrid)
mv "$work/project" "$work/new"

# Proves, releases and runs the program on standard input, in a fresh copy of that project.
ship() (
  rm -rf "$work/project"
  cp -Rp "$work/new" "$work/project"
  cd "$work/project/app"
  cat > src/main.stet
  stet prove --thorough > "$work/proof" 2>&1 || { cat "$work/proof"; exit 1; }
  stet release
  out/main > "$work/printed"
)

# Checks the lines that it printed.
expect() { printf '%s\n' "$@" | diff - "$work/printed"; }
