# Reviews

## 2027-01-07, at 0382213
Two bugs were found. Neither is in the new step that keeps a glyph within its line.

### What was tried
All of it went through the C library, with a caller that isn't committed.
- The Latin, Greek and Cyrillic letters of 22 DejaVu 2.37 fonts, snapped and unsnapped, from 8 to 48 pixels, and some up to 166. They were searched for closed holes, joined accents, lost ink, unequal stems, lopsided twins and ink outside the line.
- The same fonts with a line too tall to matter, and about 3,800 bitmaps in a line cut down to just fit the unsnapped glyph, mostly at fractional sizes. No limit was passed, and every accent that had a spare row was moved and kept its pixels.
- The ink of every character of those fonts at 32 pixels, against FreeType's without hinting. They agree.
- A made-up TrueType file with components, cut at every length, and 400 corrupted or cut copies of DejaVu Serif, drawn from 1 to 1,024 pixels. Nothing crashed, and no call on those copies took over 12 ms.

### Bugs
Rows are counted up from 0, which stands on the baseline. A stroke's thickness is the sum of its grays in a row, over 255.

**1. An accent can make one side of its letter up to twice as thick as the other.** Convert the font, and draw with snapping.

| Font | Glyph | Pixels | Row | Sides unsnapped | Sides snapped | Snapped, with no accent |
|-|-|-|-|-|-|-|
| DejaVu Sans | ῦ (U+1FE6) | 15 | 4 | 1.38, 1.38 | **1.00, 2.03** | 1.00, 1.04 |
| DejaVu Sans | ῦ | 36 | 10 | 3.31, 3.34 | **3.01, 4.07** | 3.01, 3.11 |
| DejaVu Serif Bold | Ö | 9 | 2 | 1.84, 1.84 | **1.86, 2.87** | 1.93, 1.93 |
| DejaVu Serif Condensed Bold | Ö | 10 | 3 | 1.87, 1.87 | **1.96, 2.63** | 1.98, 1.98 |

The two sides should be equally thick, as they are in υ and O. They're designed alike, and NOTES.md's rules 4 and 8 say that matching strokes come out equal in the bitmap. At 15 pixels, the right side of ῦ is two pixels thick from row 1 to row 7, and the left is one. It also happens at 38, 50, 55 and 57 pixels, and in DejaVu Sans Condensed at 25, 27, 40 and 43. In DejaVu Serif Bold, Ö at 14 and 20 pixels has a notch in the hole's side that O doesn't have.

**2. A TrueType glyph loses a hole that's a component of its own.** Take a file with 2,048 units to the em.
- Glyph 1 is the contour (0, 0), (0, 1024), (1024, 1024), (1024, 0).
- Glyph 2 runs the other way: (256, 256), (768, 256), (768, 768), (256, 768).
- Glyph 3 has those two as its components, with no offset or scale.

At 16 pixels, glyph 3 should be an 8 × 8 square with a white 4 × 4 hole. TrueType fills all of a glyph's contours together, FreeType draws it so, and NOTES.md's rule 9 says that a converted glyph has its own shape. The library draws all 64 pixels black, with or without snapping, and reports no problem. The same two contours in one simple glyph get their hole. So a white figure on a black disc, if it's built this way, would be a blot. FORMAT.md fills each component by itself, but nothing says that a conversion may change a shape for that. No DejaVu character showed it.

### Known gaps, for the owner to decide
README.md or NOTES.md allows each of these, but a reader could notice them.
- **A bowl can be two pixels thicker than its stem,** though README.md speaks of one. In DejaVu Serif Bold at 36 pixels, D's are 6.8 and 7.5 thick without snapping, and 6 and 8 with it (row 13).
- **Stacked accents can be joined to each other.** In DejaVu Sans Mono's ằ at 39 pixels, the grave's dark pixels touch the breve's, and don't without snapping. The halves of Ы are joined in the same way in DejaVu Serif Italic at 27.
- **An accented letter can be a row shorter than its neighbors,** to fit the line. In DejaVu Sans at 21 pixels, the A of Ă has 15 rows, and a plain A has 16.

## 2027-01-07, at e777ca9
A second review of the same code, which looked where the first didn't. Two more bugs were found, both in how snapped letters look. The two above are still open.

### What was tried
All of it went through the C library, with a caller that isn't committed.
- Every character of the 22 DejaVu 2.37 fonts, including symbols and other scripts, snapped and unsnapped at 11 sizes from 9 to 64 pixels. None was refused. They were searched for lost or added ink, closed holes and joined pieces.
- Letters, digits and punctuation from 10 to 128 pixels, for lopsided sides, bumps on curves, and letters that should share a row. Two fonts' letters were also drawn from 1 to 7 pixels and up to 1,024, and none vanished or lost a hole.
- Fonts cut down to the letters that a book uses, and fonts with one damaged offset, or with damage in a letter that the measures come from.
- Made-up TrueType files with 16 to 16,384 units to the em, mirrored and turned components inside each other, odd maps of format 4, and 40,000 glyphs. They're drawn or refused as NOTES.md says.

### Bugs
Convert the font, and draw with snapping. Rows are counted up from 0, which stands on the baseline.

**1. Round letters grow a spike at the top or the bottom, mostly from 36 to 43 pixels.** This is the c of DejaVu Serif Bold at 36 pixels, with `#` for a gray of 128 or more, and `.` for a lighter one.

```
row  unsnapped             snapped
 19          ......                 .#
 18       .##########..         ..########..
 17     .###############       .#############.
  …
  1     .#############.        .###########.
  0      ..##########.          ..#######..
 -1         ...#....                .#.
```

The curves should be smooth, as they're designed and as they are at 35 pixels. Instead, one dark pixel stands out of each, so the c begins to look like a ¢. Its top row has the grays 53 and 161, and its bottom row 5, 153 and 2.

| Font | Glyph | Pixels | Grays of the top row, unsnapped | Snapped |
|-|-|-|-|-|
| DejaVu Sans Bold | 2 | 40 | 23, 74, 112, 139, 159, 174, 175, 161, 138, 100, 44 | **82, 231, 78** |
| DejaVu Serif | p | 36 | 5, 36, 48, 26 | **143** |
| DejaVu Sans | g | 40 | 10, 63, 94, 96, 79, 31 | **57, 128** |

Among A to Z, a to z and the digits, from 8 to 128 pixels, a search found such a spike in 404 bitmaps, in 21 of the 22 fonts. 289 are from 36 to 43 pixels, and most of the rest from 107 to 110. Set "accepted good" in DejaVu Serif Bold at 36 to see several. Curves can be dented sideways too: at 500 pixels, the & of DejaVu Serif has a notch 3 to 4 pixels deep inside its lower bowl, from row 99 to row 139.

**2. Letters that are designed to the same height come out on different rows.** In DejaVu Sans Mono, b, d, h and k all have flat tops at 1,556 units. The top of l is at about 1,567, and that of H at 1,493.

| Pixels | Top of b, d, h, k and l, unsnapped | b, d and h, snapped | k | l | H |
|-|-|-|-|-|-|
| 12 | 10 | 9 | **10** | 9 | 9 |
| 22 | 17 | **16** | 17 | 17 | 16 |
| 37 | 29 | **27** | **28** | 29 | 27 |
| 43 | 33 | **34** | 33 | 33 | 32 |

The four should share a row, as they do without snapping, and none should be two rows from l, which is a fifth of a pixel taller at 37. NOTES.md says that letters share their rows at the font's guides, and none of these has to be shortened to fit its line. Instead, a word such as "khaki" or "black" has ragged tops. h and k differ at 13 of the 37 whole sizes from 12 to 48.

It happens at the baseline too. In DejaVu Sans, o, e, a and u all reach down to -29 units. At 36 and 37 pixels, o and e have a black row below the baseline, and a and u have no ink there.

### Known gaps, for the owner to decide
NOTES.md allows each of these, but a reader could notice them.
- **A font that's cut down to a book's letters can be uneven,** since a measure is 0 if its few letters are missing. Without x and z, DejaVu Serif at 18 pixels has o, e, a, c and s 10 rows tall, and n, m, r, u, v and w 9. Those letters are uneven at 17 of the 21 sizes from 12 to 32, and at none in the whole font. With only capitals, as for headings, DejaVu Sans at 19 has O, C, G and S a row below the baseline. A font of only Greek letters gets no measures at all.
- **A bad o changes the other letters** in the same way, though README.md says that a bad TrueType glyph leaves the rest as they were. Take just the 52 Latin letters of DejaVu Serif, and give o 32,767 contours. At 14 pixels, C, G, O, Q and S change their rows, and at 30, 48 of the other 51 letters change. They're still usable.
- **One flaw in the character map costs the whole font.** A map of format 4 is refused if two ranges share a character, or if it has its closing range twice. FreeType finds the A in both.
