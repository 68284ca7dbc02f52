# For the scripts that try the package as a user would. It makes a new project by running README.md's
# commands, with a cache of its own, since proofs from an earlier run could hide a failure.

export package="$PWD"
work=$(mktemp -d)
trap 'rm -rf "$work"' EXIT
export STET_CACHE="$work/project/cache"

# Prints README.md's block in this language that has this number.
block() {
  awk -v fence='```'"$1" -v wanted="$2" \
    '/^```/ { is_shown = $0 == fence && ++count == wanted; next } is_shown' README.md
}

mkdir "$work/project"
block sh 1 | sed 's|PATH/TO/THIS/FOLDER|"$package"|' > "$work/commands"
(cd "$work/project" && sh -e "$work/commands")
mv "$work/project" "$work/new"

# Proves, releases and runs the program on standard input, in a fresh copy of that project.
ship() (
  rm -rf "$work/project"
  cp -Rp "$work/new" "$work/project"
  cd "$work/project/rain"
  cat > src/main.stet
  stet prove --thorough > "$work/proof" 2>&1 || { cat "$work/proof"; exit 1; }
  stet release
  out/main > "$work/printed"
)

# Checks the lines that it printed.
expect() { printf '%s\n' "$@" | diff - "$work/printed"; }
