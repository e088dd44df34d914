# Notes

## Rules that must always hold
1. No font or TrueType file can crash or freeze my reader, even with glyphs that contain themselves.
2. One bad glyph leaves the rest usable.
3. Overlapping parts join without seams. In a converted font, that's those that run the same way.
4. A converted glyph has the TrueType glyph's own shape, holes included, and its advance, apart from rounding.
5. Strokes judged to be matching stems come out equally thick in the bitmap, with or without serifs. A bowl that's only a little thicker than the font's stems comes out as thick as they do.
6. Snapping never closes the hole in an e, or joins an accent to its letter, even at a corner.
7. Snapping never loses a piece of an accent, or makes twin dots lopsided. An open hole wins over equal dots.
8. Snapping never puts a spike on a round letter, or makes a letter lopsided under its accent.
9. Snapping never takes a glyph past its line's ascent or descent, if it keeps within that without snapping. Only a glyph that would pass one is changed for their sake.
10. Letters that are designed to one height at a guide share a row. Open holes, the accents' rules and the line's limits win over that.

## Other rules

### Drawing
- A font with a damaged header is refused whole. A glyph with a bad component is refused too, and the library draws nothing in its place.
- Curves are drawn to within a 32nd of a pixel, as long as that takes at most 2,048 straight steps for the whole glyph. Past that, they're all drawn more coarsely.
- A glyph's advance is the same with snapping as without, and there's no kerning.
- Grays are linear in the area covered. Any correction for the screen is the caller's.

### Stems
- A stem is an upright or level stroke up to a quarter of an em thick, so diagonals and italic stems aren't snapped. If two strokes would claim the same columns or rows, as the bowls of a B do, only the longer is judged a stem. The other is snapped where it fits, and flush with a matching curved stem that's nearly in line. A serif is such a stroke of its own, however close it is to its bar's thickness, and comes out as thick if it matches.
- Stems match if they run the same way, and are within an eighth of the font's usual width, or else of a longer stem that isn't matched to another width already. That holds at every size. A curved stroke is measured to about two font units, so one that's right at that limit may not match.
- An upright stroke, straight or curved, also matches the font's usual width if it's thicker by at most a third of that, and by less than a pixel. Of strokes that match each other, the longest decides for them all. A dot only gets there by matching a longer stroke, so the dot of an ȯ can be narrower than a period. A stroke is a dot if its ink ends, above or below, within three quarters of its thickness from its middle, as the head of a comma's does and a small bowl's doesn't.
- A snapped stem is at least a pixel thick, and those of the font's usual width get the same number of pixels in every glyph. Three evenly spaced upright stems, as in an m, stay evenly spaced where they fit.

### What snapping may not harm
Each share of a width or a thickness here counts up to a pixel.
- A gap keeps 7/8 of its width, and of the light in its lightest pixel. For that, matching stems first give up whole pixels together, and stay equal. If that isn't enough, the glyph skips snapping on that axis, and is drawn there as it was designed. It does so alone, so at small sizes it can be lighter than its neighbors.
- A stroke keeps half of its thickness on each axis, even if it slants or curves and stems have to skip snapping for it. A contour keeps half of its height, and its middle half keeps a quarter.
- Ink up to a third of an em tall that bends or slants, such as a tilde, a caron or a ~, isn't snapped into a flat bar. It keeps half of the depth of its hollows, and gets at least two rows if it's over a pixel and a half tall.
- A square end that's within a hundredth of an em and half a pixel of a snapped side is flush with it, or else isn't snapped. A side that's as close to a curve's top or bottom goes to the same row, and the curve decides which. A stroke that would stretch a curve's last hundredth of an em into a spike goes elsewhere, or isn't snapped. A hairline that's no thicker than that is still stretched to a pixel.
- A glyph with more than 32 strokes, 32 square ends, 32 accents that bend, 64 heights where curves turn or 256 gaps on an axis isn't snapped on that axis. Strokes whose sides are within a hundredth of an em count as one for this.

### Guides
- A letter's own top is at a guide if it's within a hundredth of an em of that or of its overshoot, whether it's flat, round, slanted or pointed. The same goes for its bottom. Of two such guides, one that's under half a pixel away comes first, then one that it misses by at most 8 units besides the overshoot, and then the nearer. If bare paper parts a glyph's ink across its whole width, and the tallest part is off the baseline, as in a Ξ or a ÷, that part's top and bottom aren't the letter's own.
- A top or a bottom takes its guide's row if it's under half a pixel from the guide, and otherwise goes as many whole rows from it as is nearest. So an overshoot of half a pixel or more is kept, and a b may have a row more than an h. Guides for heights round up from a quarter of a pixel. A thin point can be on its row without making a pixel dark.
- To keep them on those rows, a letter's level strokes may skip snapping, a gap in it may move by a fraction of a pixel, and what's inside it may leave its guides, as the bar of an f does. The top and bottom only leave their rows if a gap would still close or ink would fade, if the glyph skips snapping up and down, or if it's made shorter to fit its line.

### Accents
- The letter is the tallest stretch of heights that has ink all the way. All that's above it counts as one accent, and all that's below it as another. A separate piece at its heights is an accent on its left or its right if it's under two thirds as tall as the tallest, and isn't in a hole. So the rings of a % are only kept apart from its stroke in a font where they're that much shorter.
- A letter is snapped across as if it had no accent above or below it. Such an accent takes its columns from a second fit, of the whole glyph. It lines up with the letter's stems where the two fits agree, and can be a column off where they don't.
- A letter that reaches the baseline is snapped up and down without those accents too. They're then fitted around it, and may move a pixel away or skip snapping. If there's still no room, the letter gives way. An accent's level strokes take the thickness of the letter's that they match, even if they're longer. Curved ones may skip snapping without the letter, and aren't judged to match.
- The middle half of each contour in such an accent keeps half of its width, and the contour keeps 7/8 of its clearance from the letter. If that would fail, or its twins would be lopsided, the accent is snapped by itself, and matches the letter's stems only through the font's usual width. Or else it keeps its designed widths, and may move up to a pixel sideways to stay clear. If it would still lose a piece or its clearance, the whole glyph skips snapping across, and then up and down.
- Twins are separate pieces of such an accent that stand side by side, unlike a colon's dots, with heights and areas within an eighth. If their designs are the same, the lighter has at least 7/8 of the other's ink, from 8 pixels up, unless an open gap wins. That includes rings, and twins at different heights. Those may skip snapping up and down, move up to two pixels away from their letter, and stop matching its level stems. They may miss 7/8, with or without snapping, if they or their walls are under half a pixel thick, or they're under a pixel tall.
- From 8 to 96 pixels, an accent's dark pixels touch its letter's only if they do without snapping. A pixel is dark from a gray of 128, and is whichever's has the most ink in it. An accent that snapping would join to its letter moves a pixel away. If it reaches over the letter's end, only the part beyond moves. If no move will do, the glyph skips snapping across, or else up and down, or else both ways.

### Keeping within the line
- The limits are the ascent and the descent that `line_metrics` gives, without the line gap. They apply to the whole bitmap, even its blank rows. An empty bitmap sticks out on neither side.
- Ink is brought in, and never cropped. An accent that's wholly above or below its letter moves in by as few whole rows as it takes, and keeps its columns, unless that would break another rule, as by closing the gap to its letter. Stacked accents move together if they can, or else just the outer ones do.
- Otherwise the glyph is made shorter by those rows, as near to that end as it can be. So an accent gives up height before its letter does. No part loses over a third of its height, level strokes keep their thickness, and the baseline stays where it is. If that won't do either, the glyph skips snapping up and down, or else both ways.

### Converting TrueType
- A file that begins OTTO, ttcf, wOFF or wOF2, or whose `cmap` has no Unicode map of format 4 or 12, is unsupported. Anything else that doesn't begin with 00 01 00 00 or "true" is not a font.
- A font is damaged if it doesn't have 16 to 16,384 units to the em, or if `head`, `hhea`, `maxp`, `hmtx`, `loca`, `cmap` or `glyf` is missing or cut off. But a cut in `glyf` only costs the glyphs that lose bytes, even of padding. A font that lists no advances, or has an unknown kind of glyph offsets, is damaged too.
- A Unicode map is one for platform 0, or for platform 3 with encoding 1 or 10. The first of format 12 is used, or else the first of format 4. The font is damaged if that map's ranges overlap, run backward or are out of order, or if it points outside its table. Format 4's closing range, for U+FFFF, may point anywhere.
- The map's characters are found up to U+10FFFF, even where they share a glyph, unless they're sent to glyph 0 or past the last glyph. No other number is found. The result has a glyph for each, and one for each component that they use which has no character. With over 65,535, the font is too complex. Glyphs don't keep their TrueType numbers.
- Points, offsets, advances and line spacing are scaled to 2,048 units to the em, and matrices to 4,096ths. Each is rounded once, to the nearest, with halves away from zero. So is the point implied between two control points.
- Hinting, kerning, side bearings, checksums and a component's request to lend its advance are ignored. So is a contour of one point, which counts toward no limit in FORMAT.md.
- Glyphs may share their bytes, though TrueType forbids it. But so that this can't freeze the reader, those with over 256 bytes of contour ends and flags are refused once 8 MB more of those have been read than `glyf` holds. That can't happen unless glyphs overlap.
- A glyph is found, but refused when it's drawn, if it's cut off or malformed, breaks a limit in FORMAT.md, has over 255 contours of its own, has a number too large for its field there, places a component by matching points or a scaled offset, or contains such a glyph. The problem is `malformed_glyph` for one that couldn't be converted at all.
- Ascent, descent and line gap come from the horizontal header, with 0 for a wrong sign, and 65,535 units for one that comes to 32 ems or more.
- Each other measure comes from the first of its letters that can be drawn and has an outline, or else is 0. Tops, bottoms and middles count control points. A stem may be off by two units, and is 0 if its line meets no ink.

| Measure | Letters, in order | Value |
|-|-|-|
| x-height | x, z, Cyrillic х, v, w, u, Greek κ and π | Top |
| Capitals | H, T, Cyrillic Н, E, L, N, Greek Η and Ε | Top |
| Ascenders | l, d, h, b, k | Top |
| Descenders | p, q, Cyrillic р, Greek ρ and μ | Bottom |
| Overshoot | o, Cyrillic о, e, c, O, C, Greek ο and Ο | Depth below the baseline, if any |
| Upright stem | l, n, Cyrillic п, h, r, H, E, Greek η and Η | Leftmost run of ink, a third of the way from baseline to top |
| Level stem | The same as for the overshoot | Lowest run of ink, midway across |
