# For scripts that use the package from a new program. Source it in the project's folder.

package=$PWD
work=$(mktemp -d)
trap 'rm -rf "$work"' EXIT

# Makes a program with that name from that file, and proves and releases it with nothing kept from
# an earlier run. It ends in the program's folder.
release() {
  echo "== $1"
  export STET_CACHE="$work/$1.cache"
  cd "$work"
  stet new "$1" tool >/dev/null
  cd "$1"
  rm -r src/* test
  sed 's|^import burstfold|import flash/burstfold|' "$2" >src/main.stet
  stet add "$package" flash/burstfold
  stet prove
  stet release -o out/program
  "$package/test/short_proofs.sh"
}

# Prints README.md's first block of that language.
readme_block() {
  awk -v start='```'"$1" 'on && /^```/ { exit } on; $0 == start { on = 1 }' "$package/README.md"
}

release_readme_example() {
  readme_block stet >"$work/readme.stet"
  release readme "$work/readme.stet"
  out/program >"$work/printed"
  readme_block text | diff - "$work/printed"
}
