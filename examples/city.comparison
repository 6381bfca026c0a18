Available money in 2026

Department and line  Fund     Old module         New  Difference
Public Works                  460,000.00  490,000.00  -30,000.00
  PAVING             General  276,060.61  306,060.61  -30,000.00
  MAINS              Water    183,939.39  183,939.39        0.00
Fire                           -5,000.00   20,000.00  -25,000.00
  ENGINES            General   -5,000.00   20,000.00  -25,000.00
Recreation                     80,000.00   80,000.00        0.00
  GROUNDS            Parks     80,000.00   80,000.00        0.00
Library                        33,517.84   33,517.84        0.00
  BOOKS              General   33,517.84   33,517.84        0.00
All departments               568,517.84  623,517.84  -55,000.00

PAVING differs by -30,000.00
  row 22  PO-102  -30,000.00  refused, as it would overdraw GROUNDS, but the old module posted part of it

ENGINES differs by -25,000.00
  row 27  PO-103  -25,000.00  refused, as it would overdraw ENGINES, but the old module posted it

Available money in 2027

Department and line  Fund     Old module         New  Difference
Public Works                  800,000.00  800,000.00        0.00
  PAVING             General  490,000.00  490,000.00        0.00
  MAINS              Water    310,000.00  310,000.00        0.00
Fire                           30,000.00   60,000.00  -30,000.00
  ENGINES            General   30,000.00   60,000.00  -30,000.00
Recreation                      5,000.00    5,000.00        0.00
  GROUNDS            Parks      5,000.00    5,000.00        0.00
Library                        46,000.00   46,000.00        0.00
  BOOKS              General   46,000.00   46,000.00        0.00
All departments               881,000.00  911,000.00  -30,000.00

ENGINES differs by -30,000.00
  row 42  PO-103   15,000.00  released from a previous year's order, and the old module added it to this year
  row 42  PO-103   25,000.00  the two sides have disagreed about this order since row 27
  row 43  PO-201  -70,000.00  refused, as it would overdraw ENGINES, but the old module posted it
