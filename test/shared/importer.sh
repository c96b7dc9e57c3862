# Sourced by the scripts that try the package as another project does. It moves to a new project
# that has added the package. Such a project gets none of proofs/found, and has to prove for itself
# whatever it relies on.
package=$PWD
scratch=$(mktemp -d)
trap 'rm -rf "$scratch"' EXIT

cd "$scratch"
stet new importer tool empty > /dev/null
cd importer
stet add "$package" pottery/kilnfilter

# Makes the code on standard input into a program that must not panic, in place of the last one.
write_program() {
  rm -rf out proofs
  printf 'must not panic\n\n' > src/main.stet
  cat >> src/main.stet
}
