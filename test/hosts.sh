#!/bin/sh
# Builds the library as firmware would use it, and runs the C tests and the demo against it.
set -eu

out=tmp/hosts
stet build --lib c glyphs.stet --freestanding -o $out

# Converting may take no more stack than drawing does.
stack() { sed -n "s|^// $1 .*frames take about \([0-9]*\) bytes.*|\1|p" $out/glyphs.h; }
test "$(stack converted_size)" -le "$(stack Renderer.draw)"
test "$(stack Renderer.convert)" -le "$(stack Renderer.draw)"

compile() {
  program=$1
  shift
  cc -O2 -Wall -Wextra -Werror -iquote $out -iquote demo "$@" \
    demo/font_writer.c demo/sample_font.c \
    $out/glyphs_rt.c $out/libglyphs.a -lm -o "$out/$program"
}

for source in test/c/*.c; do
  name=$(basename "$source" .c)
  compile "$name" "$source"
  "$out/$name"
done

compile reader demo/reader.c demo/screen.c
sed -n '/^```c$/,/^```$/{/^```/!p;}' README.md > $out/example.c
compile example $out/example.c
cd $out
rm -f ./*.png
./reader > printed
diff - printed <<END
page.png: 0 of 72 glyphs are bad
damaged.png: 4 of 72 glyphs are bad
hostile.png: 5 of 72 glyphs are bad
headless.png: not saved, since the font was refused
END
test "$(echo ./*.png)" = "./close-up.png ./damaged.png ./hostile.png ./page.png"

./corrupted_truetype --print > made-up.ttf
test "$(./reader made-up.ttf)" = "truetype.png: 0 of 52 glyphs are bad"
test -s truetype.png
test "$(./reader page.png 2>&1 || echo "exit $?")" = "page.png: not a TrueType font
exit 1"

# README.md's example draws a letter.
./example < made-up.ttf > letter
grep -q '#' letter
