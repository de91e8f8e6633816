# The scripts in test/ and slow/ source this, from the package's folder.

# Builds the library in dist/$1, and names that folder $out. Each script has its own, since they run
# side by side.
build_library() {
  out=dist/$1
  stet build --lib c wind.stet -o "$out"
}

# Compiles hosts/c/NAME.c to $out/NAME, for each name.
compile() {
  for name in "$@"; do
    cc -O2 -Wall -Wextra -Werror -iquote "$out" "hosts/c/$name.c" "$out/libwind.a" -pthread -lm -o "$out/$name"
  done
}
