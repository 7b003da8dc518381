# Builds dump.c, and reads the pictures that it writes. Each function takes dump's arguments last.
. test/support/build.sh

build_library
compile hosts/c/dump.c

dump() { "$work/dump" "$@"; }

# Checks a picture's header, and prints its pixels as RRGGBB, a row to a line.
pixels_of() {
  dump "$@" > "$work/frame.ppm" || fail "dump $*: exited with $?"
  test "$(head -n 3 "$work/frame.ppm" | xargs)" = "P6 $1 $2 255" || fail "dump $*: the header is wrong"
  tail -n +4 "$work/frame.ppm" | od -An -v -tx1 -w"$(($1 * 3))" | sed -E 's/ (..) (..) (..)/\1\2\3 /g'
}

# Checks all of a small frame's pixels, row after row.
expect_frame() {
  pixels=$1
  shift
  got=$(pixels_of "$@" | xargs)
  test "$got" = "$pixels" || fail "dump $*: got $got"
}

# Checks one pixel of a frame that has one row.
expect_column() {
  column=$1
  pixel=$2
  shift 2
  got=$(pixels_of "$@" | cut -d ' ' -f $((column + 1)))
  test "$got" = "$pixel" || fail "dump $*: column $column is $got"
}

# Checks a frame's greatest tint. A pixel's tint is its highest channel less its lowest.
expect_tint() {
  tint=$1
  shift
  got=$(pixels_of "$@" | awk '
    function digit(at) { return index("0123456789abcdef", substr($x, at, 1)) - 1 }
    function channel(n) { return 16 * digit(2 * n + 1) + digit(2 * n + 2) }
    {
      for (x = 1; x <= NF; x++) for (a = 0; a < 3; a++) for (b = 0; b < 3; b++) {
        if (channel(a) - channel(b) > tint) tint = channel(a) - channel(b)
      }
    }
    END { print (NR > 0 ? tint + 0 : "missing") }')
  test "$got" = "$tint" || fail "dump $*: the tint is $got, not $tint"
}
