# Functions for the shell scripts in test/, which read this file from the package's folder.

package=$(pwd)
scratch=$(mktemp -d)
trap 'rm -rf "$scratch"' EXIT

# Builds and runs the program in bench/ that has this name. A script in Stet is built without
# optimizing or vectors, so it can't measure the map's real time or memory.
run_benchmark() {
  stet build "bench/$1.stet" -o "$scratch/$1"
  "$scratch/$1"
}

# Goes to a new project that imports the package. The caller writes its src/main.stet.
enter_importer() {
  cd "$scratch"
  cp "$package/package.stet" .
  mkdir src
  stet add "$package" local/overflow_map
}
