Balances for 2026

Department and line  Fund           Budget  Carried       Spent   Committed   Available  Lapsed
Public Works                    800,000.00     0.00  310,000.00   18,000.00  472,000.00    0.00
  PAVING             General    500,000.00     0.00  193,939.39        0.00  306,060.61    0.00
  MAINS              Water      300,000.00     0.00  116,060.61   18,000.00  165,939.39    0.00
Fire                            400,000.00     0.00   95,000.00  285,000.00   20,000.00    0.00
  ENGINES            General    400,000.00     0.00   95,000.00  285,000.00   20,000.00    0.00
Recreation                       80,000.00     0.00      833.33        0.00   79,166.67    0.00
  GROUNDS            Parks       80,000.00     0.00      833.33        0.00   79,166.67    0.00
Library                          45,000.00     0.00   13,148.83        0.00   31,851.17    0.00
  BOOKS              General     45,000.00     0.00   13,148.83        0.00   31,851.17    0.00
All departments               1,325,000.00     0.00  418,982.16  303,000.00  603,017.84    0.00

Still committed  Order       Amount  Of which carried
  MAINS          PO-107   18,000.00              0.00
  ENGINES        PO-103  285,000.00              0.00

Refused
  row 22, PO-102: it would overdraw GROUNDS
  row 27, PO-103: it would overdraw ENGINES

Balances for 2027

Department and line  Fund           Budget     Carried       Spent  Committed   Available     Lapsed
Public Works                    830,000.00   18,000.00   12,000.00  38,500.00  797,500.00       0.00
  PAVING             General    520,000.00        0.00   12,000.00  18,000.00  490,000.00       0.00
  MAINS              Water      310,000.00   18,000.00        0.00  20,500.00  307,500.00       0.00
Fire                             60,000.00  270,000.00  270,000.00       0.00   60,000.00  15,000.00
  ENGINES            General     60,000.00  270,000.00  270,000.00       0.00   60,000.00  15,000.00
Recreation                      100,000.00        0.00   38,000.00  57,000.00    5,000.00       0.00
  GROUNDS            Parks      100,000.00        0.00   38,000.00  57,000.00    5,000.00       0.00
Library                          46,000.00        0.00        0.00       0.00   46,000.00       0.00
  BOOKS              General     46,000.00        0.00        0.00       0.00   46,000.00       0.00
All departments               1,036,000.00  288,000.00  320,000.00  95,500.00  908,500.00  15,000.00

Still committed  Order      Amount  Of which carried
  PAVING         PO-202  18,000.00              0.00
  MAINS          PO-107  20,500.00         18,000.00
  GROUNDS        PO-202  57,000.00              0.00

Refused
  row 50, PO-201: it would overdraw ENGINES
