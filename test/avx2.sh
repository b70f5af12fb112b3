#!/bin/sh
# Compares the vector code for AVX2 with the model. $PROGRAM only runs the widest version that the
# processor has, so this builds one without AVX-512.
set -eu

if ! grep -qw avx512f /proc/cpuinfo 2> /dev/null; then
  echo "without AVX-512, the other scripts already run the narrower code" > "$SKIP_FILE"
  exit 0
fi

tests=$(cd "$(dirname "$0")" && pwd)
PROGRAM=$PWD/without-avx512
export PROGRAM
(cd "$tests/.." && stet build --no-avx512 -o "$PROGRAM")
"$tests/model.py"
