# Builds the library and the C programs that call it. The scripts in test/ and slow/ read this with
# `.`, and run in the package's folder.
set -eu

# The gate runs scripts side by side, so each has a folder of its own.
work=dist/$(basename "$0" .sh)
mkdir -p "$work"

fail() {
  echo "$*" >&2
  exit 1
}

# Builds the library that `compile` will link with. It runs this machine's best code, unless the
# argument is avx2 or older.
build_library() {
  build_flags=
  link_flags=
  case ${1:-best} in
    best) ;;
    avx2) build_flags=--no-avx512 ;;
    older) link_flags="hosts/c/support/no_avx2.c -Wl,--wrap=scanline_stet_set_processor_level" ;;
    *) fail "there's no code for a processor called $1" ;;
  esac

  stet build --lib c scanline.stet $build_flags -o "$work/library"
}

# Compiles a C file, and writes the program to $work under the same name.
compile() {
  cc -O2 -Wall -Wextra -Werror -iquote "$work/library" "$1" $link_flags \
    "$work/library/libscanline.a" -Wl,-z,now -o "$work/$(basename "$1" .c)"
}

# Compiles one of hosts/c/tests/, and runs it with any more arguments.
run_c_test() {
  program=$1
  shift
  compile "hosts/c/tests/$program.c"
  "$work/$program" "$@"
}

# On x86-64, the vector code has a copy for AVX-512, one for AVX2 and one for older processors.
if [ "$(uname -m)" = x86_64 ]; then processors="best avx2 older"; else processors=best; fi
