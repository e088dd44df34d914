# Notes

## Open questions
- **What if equal stems and an open hole can't both be had?** The hole wins. Matching stems first give up whole pixels together, and stay equal. If even that would close a gap, no strokes are judged to match in that direction, and the glyph keeps its designed shape there.
- **Do stems match across glyphs?** A font names its usual stem widths, and stems near those get the same number of pixels in every glyph. But a glyph that has to skip snapping does so alone, so at tiny sizes its stems can be lighter than its neighbors'.
- **Is "whatever size" unlimited?** The library has no heap, so it needs a limit. Sizes run from 1 to 1,024 pixels to the em, which is 245 points at 300 dpi.

## Rules that must always hold
1. No font can crash my reader.
2. No font can freeze my reader, even with glyphs that contain themselves.
3. One bad glyph leaves the rest usable.
4. Strokes judged to be matching stems come out equally thick.
5. Snapping never closes the hole in an e, or merges an accent with its letter.
6. Overlapping parts join without seams.
