Available money in 2026

Department and line  Fund     Old module         New  Difference
Public Works                  442,000.00  472,000.00  -30,000.00
  PAVING             General  276,060.61  306,060.61  -30,000.00
  MAINS              Water    165,939.39  165,939.39        0.00
Fire                           -5,000.00   20,000.00  -25,000.00
  ENGINES            General   -5,000.00   20,000.00  -25,000.00
Recreation                     79,166.66   79,166.67       -0.01
  GROUNDS            Parks     79,166.66   79,166.67       -0.01
Library                        31,851.18   31,851.17        0.01
  BOOKS              General   31,851.18   31,851.17        0.01
All departments               548,017.84  603,017.84  -55,000.00

PAVING differs by -30,000.00
  row 22  PO-102  -30,000.00  refused, as it would overdraw GROUNDS, but the old module posted part of it

ENGINES differs by -25,000.00
  row 27  PO-103  -25,000.00  refused, as it would overdraw ENGINES, but the old module posted it

GROUNDS differs by -0.01
  row 36  PO-106  -0.01  the old module rounds the shares of a bill differently

BOOKS differs by 0.01
  row 36  PO-106  0.01  the old module rounds the shares of a bill differently

Available money in 2027

Department and line  Fund     Old module         New  Difference
Public Works                  797,500.00  797,500.00        0.00
  PAVING             General  490,000.00  490,000.00        0.00
  MAINS              Water    307,500.00  307,500.00        0.00
Fire                           30,000.00   60,000.00  -30,000.00
  ENGINES            General   30,000.00   60,000.00  -30,000.00
Recreation                      5,000.00    5,000.00        0.00
  GROUNDS            Parks      5,000.00    5,000.00        0.00
Library                        46,000.00   46,000.00        0.00
  BOOKS              General   46,000.00   46,000.00        0.00
All departments               878,500.00  908,500.00  -30,000.00

ENGINES differs by -30,000.00
  row 49  PO-103   15,000.00  released from a previous year's order, and the old module added it to this year
  row 49  PO-103   25,000.00  the two sides have disagreed about this order since row 27
  row 50  PO-201  -70,000.00  refused, as it would overdraw ENGINES, but the old module posted it
