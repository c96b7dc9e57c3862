# Sourced by the scripts that check optimized code.

# Builds checks/NAME.stet with and without AVX-512, since a processor that has it would
# otherwise never run the version for AVX2. It runs the two side by side, and fails if either does.
run_both_builds() {
  mkdir -p tmp
  stet build "checks/$1.stet" -o "tmp/$1"
  stet build "checks/$1.stet" --no-avx512 -o "tmp/$1-avx2"

  failed=0
  "tmp/$1-avx2" &
  "tmp/$1" || { echo "tmp/$1 failed"; failed=1; }
  wait $! || { echo "tmp/$1-avx2 failed"; failed=1; }
  return $failed
}
