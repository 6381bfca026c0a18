Balances for 2026

Department and line  Fund           Budget  Carried       Spent   Committed   Available  Lapsed
Public Works                    800,000.00     0.00  310,000.00        0.00  490,000.00    0.00
  PAVING             General    500,000.00     0.00  193,939.39        0.00  306,060.61    0.00
  MAINS              Water      300,000.00     0.00  116,060.61        0.00  183,939.39    0.00
Fire                            400,000.00     0.00   95,000.00  285,000.00   20,000.00    0.00
  ENGINES            General    400,000.00     0.00   95,000.00  285,000.00   20,000.00    0.00
Recreation                       80,000.00     0.00        0.00        0.00   80,000.00    0.00
  GROUNDS            Parks       80,000.00     0.00        0.00        0.00   80,000.00    0.00
Library                          45,000.00     0.00   11,482.16        0.00   33,517.84    0.00
  BOOKS              General     45,000.00     0.00   11,482.16        0.00   33,517.84    0.00
All departments               1,325,000.00     0.00  416,482.16  285,000.00  623,517.84    0.00

Refused
  row 22, PO-102: it would overdraw GROUNDS
  row 27, PO-103: it would overdraw ENGINES

Balances for 2027

Department and line  Fund           Budget     Carried       Spent  Committed   Available     Lapsed
Public Works                    830,000.00        0.00   12,000.00  18,000.00  800,000.00       0.00
  PAVING             General    520,000.00        0.00   12,000.00  18,000.00  490,000.00       0.00
  MAINS              Water      310,000.00        0.00        0.00       0.00  310,000.00       0.00
Fire                             60,000.00  270,000.00  270,000.00       0.00   60,000.00  15,000.00
  ENGINES            General     60,000.00  270,000.00  270,000.00       0.00   60,000.00  15,000.00
Recreation                      100,000.00        0.00   38,000.00  57,000.00    5,000.00       0.00
  GROUNDS            Parks      100,000.00        0.00   38,000.00  57,000.00    5,000.00       0.00
Library                          46,000.00        0.00        0.00       0.00   46,000.00       0.00
  BOOKS              General     46,000.00        0.00        0.00       0.00   46,000.00       0.00
All departments               1,036,000.00  270,000.00  320,000.00  75,000.00  911,000.00  15,000.00

Refused
  row 43, PO-201: it would overdraw ENGINES
