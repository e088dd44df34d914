# Reviews

## 2027-01-07, at 0382213
Two bugs were found. Neither is in the new step that keeps a glyph within its line.

### What was tried
All of it went through the C library, with a caller that isn't committed.
- The Latin, Greek and Cyrillic letters of 22 DejaVu 2.37 fonts, snapped and unsnapped, from 8 to 48 pixels, and some up to 166. They were searched for closed holes, joined accents, lost ink, unequal stems, lopsided twins and ink outside the line.
- The same fonts with a line too tall to matter, and about 3,800 bitmaps in a line cut down to just fit the unsnapped glyph, mostly at fractional sizes. No limit was passed, and every accent that had a spare row was moved and kept its pixels.
- The ink of every character of those fonts at 32 pixels, against FreeType's without hinting. They agree.
- A made-up TrueType file with components, cut at every length, and 400 corrupted or cut copies of DejaVu Serif, drawn from 1 to 1,024 pixels. Nothing crashed, and no call on those copies took over 12 ms.

### Bugs
Rows are counted up from 0, which stands on the baseline. A stroke's thickness is the sum of its grays in a row, over 255.

**1. An accent can make one side of its letter up to twice as thick as the other.** Convert the font, and draw with snapping.

| Font | Glyph | Pixels | Row | Sides unsnapped | Sides snapped | Snapped, with no accent |
|-|-|-|-|-|-|-|
| DejaVu Sans | ῦ (U+1FE6) | 15 | 4 | 1.38, 1.38 | **1.00, 2.03** | 1.00, 1.04 |
| DejaVu Sans | ῦ | 36 | 10 | 3.31, 3.34 | **3.01, 4.07** | 3.01, 3.11 |
| DejaVu Serif Bold | Ö | 9 | 2 | 1.84, 1.84 | **1.86, 2.87** | 1.93, 1.93 |
| DejaVu Serif Condensed Bold | Ö | 10 | 3 | 1.87, 1.87 | **1.96, 2.63** | 1.98, 1.98 |

The two sides should be equally thick, as they are in υ and O. They're designed alike, and NOTES.md's rules 4 and 8 say that matching strokes come out equal in the bitmap. At 15 pixels, the right side of ῦ is two pixels thick from row 1 to row 7, and the left is one. It also happens at 38, 50, 55 and 57 pixels, and in DejaVu Sans Condensed at 25, 27, 40 and 43. In DejaVu Serif Bold, Ö at 14 and 20 pixels has a notch in the hole's side that O doesn't have.

**2. A TrueType glyph loses a hole that's a component of its own.** Take a file with 2,048 units to the em.
- Glyph 1 is the contour (0, 0), (0, 1024), (1024, 1024), (1024, 0).
- Glyph 2 runs the other way: (256, 256), (768, 256), (768, 768), (256, 768).
- Glyph 3 has those two as its components, with no offset or scale.

At 16 pixels, glyph 3 should be an 8 × 8 square with a white 4 × 4 hole. TrueType fills all of a glyph's contours together, FreeType draws it so, and NOTES.md's rule 9 says that a converted glyph has its own shape. The library draws all 64 pixels black, with or without snapping, and reports no problem. The same two contours in one simple glyph get their hole. So a white figure on a black disc, if it's built this way, would be a blot. FORMAT.md fills each component by itself, but nothing says that a conversion may change a shape for that. No DejaVu character showed it.

### Known gaps, for the owner to decide
README.md or NOTES.md allows each of these, but a reader could notice them.
- **A bowl can be two pixels thicker than its stem,** though README.md speaks of one. In DejaVu Serif Bold at 36 pixels, D's are 6.8 and 7.5 thick without snapping, and 6 and 8 with it (row 13).
- **Stacked accents can be joined to each other.** In DejaVu Sans Mono's ằ at 39 pixels, the grave's dark pixels touch the breve's, and don't without snapping. The halves of Ы are joined in the same way in DejaVu Serif Italic at 27.
- **An accented letter can be a row shorter than its neighbors,** to fit the line. In DejaVu Sans at 21 pixels, the A of Ă has 15 rows, and a plain A has 16.
