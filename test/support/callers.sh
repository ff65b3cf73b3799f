# For scripts that use the package as a caller does, from a project of its own. That's the only way
# to see what a caller's release has to prove. A script starts in the package's folder.

set -eu

package=$PWD
projects=$(mktemp -d)
trap 'rm -rf "$projects"' EXIT

fail() {
  echo "$name: $1" >&2
  exit 1
}

# Runs a command of stet's, and shows what it printed only if it fails.
run_stet() {
  stet "$@" > "$projects/log" 2>&1 || { cat "$projects/log" >&2; fail "stet $1 failed"; }
}

# Makes a project with this name, whose main file is read from standard input, and goes into it.
new_caller() {
  name=$1
  cd "$projects"
  run_stet new "$name" tool empty
  cd "$name"
  cat > src/main.stet
  run_stet add "$package" local/apart
  run_stet check --fix
}

# Builds, proves and releases the project. The built program and the released one have to print the
# same, and exit with the same code. What they print is left in `printed` and `logged`.
release_and_run() {
  run_stet build
  run_stet prove
  run_stet release

  built_code=0 code=0
  tmp/main > built 2> /dev/null || built_code=$?
  out/main > printed 2> logged || code=$?
  diff built printed >&2 || fail "the release gives other answers than the build"
  [ $code = $built_code ] || fail "the release exits with $code, and the build with $built_code"
}

# The released program prints these lines, and succeeds.
expect_lines() {
  release_and_run
  printf '%s\n' "$@" | diff - printed >&2 || fail "it printed the wrong lines"
  [ $code = 0 ] || fail "it exited with $code: $(cat logged)"
}

# The released program stops with a panic that says this, before it prints anything.
expect_panic() {
  release_and_run
  [ $code != 0 ] && [ ! -s printed ] || fail "it didn't stop"
  grep -q "$1" logged || fail "it stopped for another reason: $(cat logged)"
}
