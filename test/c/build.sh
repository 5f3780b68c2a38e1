# How the scripts in test/ build the library and its C callers. They run side by side, so each names
# a folder of its own in `dist` before it sources this.
stet build --lib c reorder.stet -o "$dist"

# The sanitizers also report leaks. A test that measures time or memory has to go without them.
sanitized='-g -O1 -fsanitize=address,undefined -fno-sanitize-recover=all'
optimized=-O2

# compile FLAGS NAME SOURCE... writes the program $dist/NAME.
compile() {
  flags=$1 program=$2
  shift 2
  cc $flags -Wall -Wextra -Werror -Ic -Idemo -I"$dist" "$@" c/exercise.c "$dist/reorder_rt.c" \
    "$dist/libreorder.a" -pthread -o "$dist/$program"
}

# run_test FLAGS NAME [ARGUMENT...] compiles test/c/NAME.c, and runs it.
run_test() {
  compile "$1" "$2" "test/c/$2.c" test/c/support.c demo/wallet.c demo/peterson.c demo/flags.c
  name=$2
  shift 2
  "$dist/$name" "$@"
}
