Parenting calendar for 2027
M = Maria, D = David, ? = unresolved

January 2027                          February 2027
Mon  Tue  Wed  Thu  Fri  Sat  Sun     Mon  Tue  Wed  Thu  Fri  Sat  Sun
                     1M   2M   3M      1D   2D   3D   4D   5D   6D   7D
 4D   5D   6D   7D   8D   9D  10D      8M   9M  10M  11M  12M  13M  14M
11M  12M  13M  14M  15M  16M  17M     15D  16D  17D  18D  19D  20D  21D
18D  19D  20D  21D  22D  23D  24D     22M  23M  24M  25M  26M  27M  28M
25M  26M  27M  28M  29M  30M  31M

March 2027                            April 2027
Mon  Tue  Wed  Thu  Fri  Sat  Sun     Mon  Tue  Wed  Thu  Fri  Sat  Sun
 1D   2D   3D   4D   5D   6D   7D                     1D   2D   3D   4D
 8M   9M  10M  11M  12M  13M  14M      5M   6M   7M   8M   9M  10M  11M
15D  16D  17D  18D  19D  20D  21D     12D  13D  14D  15D  16D  17D  18D
22M  23M  24M  25M  26M  27M  28M     19M  20M  21M  22M  23M  24M  25M
29D  30D  31D                         26D  27D  28D  29D  30D

May 2027                              June 2027
Mon  Tue  Wed  Thu  Fri  Sat  Sun     Mon  Tue  Wed  Thu  Fri  Sat  Sun
                          1D   2D           1M   2M   3M   4M   5M   6M
 3M   4M   5M   6M   7M   8M   9M      7D   8D   9D  10D  11D  12D  13D
10D  11D  12D  13D  14D  15D  16D     14M  15M  16M  17M  18M  19M  20M
17M  18M  19M  20M  21M  22M  23M     21D  22D  23D  24D  25D  26D  27D
24D  25D  26D  27D  28D  29D  30D     28M  29M  30M
31M

July 2027                             August 2027
Mon  Tue  Wed  Thu  Fri  Sat  Sun     Mon  Tue  Wed  Thu  Fri  Sat  Sun
                1M   2M   3M   4M                                    1M
 5D   6D   7D   8D   9D  10D  11D      2D   3D   4D   5D   6D   7D   8D
12M  13M  14M  15M  16M  17M  18M      9M  10M  11M  12M  13M  14M  15M
19D  20D  21D  22D  23D  24D  25D     16D  17D  18D  19D  20D  21D  22D
26M  27M  28M  29M  30M  31M          23M  24M  25M  26M  27M  28M  29M
                                      30D  31D

September 2027                        October 2027
Mon  Tue  Wed  Thu  Fri  Sat  Sun     Mon  Tue  Wed  Thu  Fri  Sat  Sun
           1D   2D   3D   4D   5D                          1D   2D   3D
 6M   7M   8M   9M  10M  11M  12M      4M   5M   6M   7M   8M   9M  10M
13D  14D  15D  16D  17D  18D  19D     11D  12D  13D  14D  15D  16D  17D
20M  21M  22M  23M  24M  25M  26M     18M  19M  20M  21M  22M  23M  24M
27D  28D  29D  30D                    25D  26D  27D  28D  29D  30D  31D

November 2027                         December 2027
Mon  Tue  Wed  Thu  Fri  Sat  Sun     Mon  Tue  Wed  Thu  Fri  Sat  Sun
 1M   2M   3M   4M   5M   6M   7M                1M   2M   3M   4M   5M
 8D   9D  10D  11D  12D  13D  14D      6D   7D   8D   9D  10D  11D  12D
15M  16M  17M  18M  19M  20M  21M     13M  14M  15M  16M  17M  18M  19M
22D  23D  24D  25D  26D  27D  28D     20D  21D  22D  23D  24D  25D  26D
29M  30M                              27M  28M  29M  30M  31M

Overnights  Maria  David  Unresolved  Nights
January        17     14           0      31
February       14     14           0      28
March          14     17           0      31
April          14     16           0      30
May            15     16           0      31
June           16     14           0      30
July           17     14           0      31
August         15     16           0      31
September      14     16           0      30
October        14     17           0      31
November       16     14           0      30
December       17     14           0      31
Total         183    182           0     365
Share       50.1%  49.9%        0.0%

Unresolved nights: 0

Handovers: 52
Mon 2027-01-04  Maria to David  Alternating weeks
Mon 2027-01-11  David to Maria  Alternating weeks
Mon 2027-01-18  Maria to David  Alternating weeks
Mon 2027-01-25  David to Maria  Alternating weeks
Mon 2027-02-01  Maria to David  Alternating weeks
Mon 2027-02-08  David to Maria  Alternating weeks
Mon 2027-02-15  Maria to David  Alternating weeks
Mon 2027-02-22  David to Maria  Alternating weeks
Mon 2027-03-01  Maria to David  Alternating weeks
Mon 2027-03-08  David to Maria  Alternating weeks
Mon 2027-03-15  Maria to David  Alternating weeks
Mon 2027-03-22  David to Maria  Alternating weeks
Mon 2027-03-29  Maria to David  Alternating weeks
Mon 2027-04-05  David to Maria  Alternating weeks
Mon 2027-04-12  Maria to David  Alternating weeks
Mon 2027-04-19  David to Maria  Alternating weeks
Mon 2027-04-26  Maria to David  Alternating weeks
Mon 2027-05-03  David to Maria  Alternating weeks
Mon 2027-05-10  Maria to David  Alternating weeks
Mon 2027-05-17  David to Maria  Alternating weeks
Mon 2027-05-24  Maria to David  Alternating weeks
Mon 2027-05-31  David to Maria  Alternating weeks
Mon 2027-06-07  Maria to David  Alternating weeks
Mon 2027-06-14  David to Maria  Alternating weeks
Mon 2027-06-21  Maria to David  Alternating weeks
Mon 2027-06-28  David to Maria  Alternating weeks
Mon 2027-07-05  Maria to David  Alternating weeks
Mon 2027-07-12  David to Maria  Alternating weeks
Mon 2027-07-19  Maria to David  Alternating weeks
Mon 2027-07-26  David to Maria  Alternating weeks
Mon 2027-08-02  Maria to David  Alternating weeks
Mon 2027-08-09  David to Maria  Alternating weeks
Mon 2027-08-16  Maria to David  Alternating weeks
Mon 2027-08-23  David to Maria  Alternating weeks
Mon 2027-08-30  Maria to David  Alternating weeks
Mon 2027-09-06  David to Maria  Alternating weeks
Mon 2027-09-13  Maria to David  Alternating weeks
Mon 2027-09-20  David to Maria  Alternating weeks
Mon 2027-09-27  Maria to David  Alternating weeks
Mon 2027-10-04  David to Maria  Alternating weeks
Mon 2027-10-11  Maria to David  Alternating weeks
Mon 2027-10-18  David to Maria  Alternating weeks
Mon 2027-10-25  Maria to David  Alternating weeks
Mon 2027-11-01  David to Maria  Alternating weeks
Mon 2027-11-08  Maria to David  Alternating weeks
Mon 2027-11-15  David to Maria  Alternating weeks
Mon 2027-11-22  Maria to David  Alternating weeks
Mon 2027-11-29  David to Maria  Alternating weeks
Mon 2027-12-06  Maria to David  Alternating weeks
Mon 2027-12-13  David to Maria  Alternating weeks
Mon 2027-12-20  Maria to David  Alternating weeks
Mon 2027-12-27  David to Maria  Alternating weeks

Grids by priority            Line  Marked  Overridden
[regular] Alternating weeks     8     365           0
At all other times              5       0           0
