# Releases programs as a user would. A release proves the package's generic code again for the user's
# own values, and may refuse what `stet prove` passes here. Source this from the package's folder.
set -eu

package=$PWD
work=$(mktemp -d)
trap 'rm -rf "$work"' EXIT

# Prints README.md's first or second example.
readme_example() {
  awk -v wanted="$1" '/^```/ { is_on = /^```stet/ && ++seen == wanted; next } is_on' README.md
}

# Makes standard input the whole program of a new project, releases it, and expects it to print these
# lines.
expect_release() (
  project=$(mktemp -d "$work/XXXXXX")/user
  stet new "$project" tool empty > /dev/null
  cd "$project"
  cat > src/main.stet
  stet add "$package" media/playout
  stet release
  out/main > printed
  printf '%s\n' "$@" | diff - printed
)
