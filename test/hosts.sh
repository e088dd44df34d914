#!/bin/sh
# Builds the library as firmware would use it, and runs the C tests against it.
set -eu

out=tmp/hosts
stet build --lib c glyphs.stet --freestanding -o $out

compile() {
  program=$1
  shift
  cc -O2 -Wall -Wextra -Werror -iquote $out -iquote demo "$@" \
    demo/font_writer.c demo/sample_font.c \
    $out/glyphs_rt.c $out/libglyphs.a -lm -o "$out/$program"
}

for source in test/c/*.c; do
  name=$(basename "$source" .c)
  compile "$name" "$source"
  "$out/$name"
done
