The policy subtracts
  earnings                           50.00%
  public disability                 100.00%  the award

Lump sum                          25,470.00
  less legal fees                  6,300.00
  less exempt increases              270.00
Spread over its months            18,900.00

         Lump sum      Full  Less other    Less award      Less
Month     portion   benefit      income  paid monthly  lump sum       Due      Paid
2025-11  1,350.00      0.00        0.00          0.00      0.00      0.00      0.00
2025-12  1,350.00      0.00        0.00          0.00      0.00      0.00      0.00
2026-01  1,350.00  4,200.00        0.00          0.00  1,350.00  2,850.00  4,200.00
2026-02  1,350.00  4,200.00        0.00          0.00  1,350.00  2,850.00  4,200.00
2026-03  1,350.00  4,200.00        0.00          0.00  1,350.00  2,850.00  4,200.00
2026-04  1,350.00  4,200.00        0.00          0.00  1,350.00  2,850.00  4,200.00
2026-05  1,350.00  4,200.00        0.00          0.00  1,350.00  2,850.00  4,200.00
2026-06  1,350.00  4,200.00        0.00          0.00  1,350.00  2,850.00  4,200.00
2026-07  1,350.00  4,200.00        0.00          0.00  1,350.00  2,850.00  4,200.00
2026-08  1,350.00  4,200.00        0.00          0.00  1,350.00  2,850.00  4,200.00
2026-09  1,350.00  4,200.00        0.00          0.00  1,350.00  2,850.00  4,200.00
2026-10  1,350.00  4,200.00      450.00          0.00  1,350.00  2,400.00  3,750.00
2026-11  1,350.00  4,200.00      450.00          0.00  1,350.00  2,400.00  3,750.00
2026-12  1,350.00  4,200.00      450.00          0.00  1,350.00  2,400.00  3,750.00

The insurer paid                  49,050.00
You were due                      32,850.00
You repay                         16,200.00
You keep of the lump sum           2,970.00

Monthly benefit from 2027-01       1,950.00
  offset for the award             1,800.00
  offset for other income            450.00
The policy's last day is 2051-05-31.
