# Scripts source this, from the package's top, to try the package as another project would. It has
# no #! line, so that `stet test --scripts` doesn't take it for a test.

package=$PWD
scratch=$(mktemp -d)
trap 'rm -rf "$scratch"' EXIT

# Moves into a new project that has added the package, and is removed when the script ends.
start_project() {
  project=$(mktemp -d "$scratch/XXXXXX")
  cd "$project"
  grep '^stet ' "$package/package.stet" > package.stet
  stet add "$package" local/rollback
}
