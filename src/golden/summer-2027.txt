Parenting calendar for 2027
M = Maria, D = David, ? = unresolved

January 2027                          February 2027
Mon  Tue  Wed  Thu  Fri  Sat  Sun     Mon  Tue  Wed  Thu  Fri  Sat  Sun
                     1D   2D   3D      1D   2D   3D   4D   5D   6D   7D
 4D   5D   6D   7D   8D   9D  10D      8D   9D  10D  11D  12D  13D  14D
11D  12D  13D  14D  15D  16D  17D     15D  16D  17D  18D  19D  20D  21D
18D  19D  20D  21D  22D  23D  24D     22D  23D  24D  25D  26D  27D  28D
25D  26D  27D  28D  29D  30D  31D

March 2027                            April 2027
Mon  Tue  Wed  Thu  Fri  Sat  Sun     Mon  Tue  Wed  Thu  Fri  Sat  Sun
 1D   2D   3D   4D   5D   6D   7D                     1D   2D   3D   4D
 8D   9D  10D  11D  12D  13D  14D      5D   6D   7D   8D   9D  10D  11D
15D  16D  17D  18D  19D  20D  21D     12D  13D  14D  15D  16D  17D  18D
22D  23D  24D  25D  26D  27D  28D     19D  20D  21D  22D  23D  24D  25D
29D  30D  31D                         26D  27D  28D  29D  30D

May 2027                              June 2027
Mon  Tue  Wed  Thu  Fri  Sat  Sun     Mon  Tue  Wed  Thu  Fri  Sat  Sun
                          1D   2D           1D   2D   3D   4D   5D   6D
 3D   4D   5D   6D   7D   8D   9D      7M   8M   9D  10M  11M  12M  13M
10D  11D  12D  13D  14D  15D  16D     14D  15D  16M  17D  18D  19D  20D
17D  18D  19D  20D  21D  22D  23D     21M  22M  23D  24M  25M  26M  27M
24D  25D  26D  27D  28D  29D  30D     28D  29D  30M
31D

July 2027                             August 2027
Mon  Tue  Wed  Thu  Fri  Sat  Sun     Mon  Tue  Wed  Thu  Fri  Sat  Sun
                1D   2D   3D   4D                                    1D
 5M   6M   7D   8M   9M  10M  11M      2M   3M   4D   5M   6M   7M   8M
12D  13D  14M  15D  16D  17D  18D      9D  10D  11M  12D  13D  14D  15D
19M  20M  21D  22M  23M  24M  25M     16D  17D  18D  19D  20D  21D  22D
26D  27D  28M  29D  30D  31D          23D  24D  25D  26D  27D  28D  29D
                                      30D  31D

September 2027                        October 2027
Mon  Tue  Wed  Thu  Fri  Sat  Sun     Mon  Tue  Wed  Thu  Fri  Sat  Sun
           1D   2D   3D   4D   5D                          1D   2D   3D
 6D   7D   8D   9D  10D  11D  12D      4D   5D   6D   7D   8D   9D  10D
13D  14D  15D  16D  17D  18D  19D     11D  12D  13D  14D  15D  16D  17D
20D  21D  22D  23D  24D  25D  26D     18D  19D  20D  21D  22D  23D  24D
27D  28D  29D  30D                    25D  26D  27D  28D  29D  30D  31D

November 2027                         December 2027
Mon  Tue  Wed  Thu  Fri  Sat  Sun     Mon  Tue  Wed  Thu  Fri  Sat  Sun
 1D   2D   3D   4D   5D   6D   7D                1D   2D   3D   4D   5D
 8D   9D  10D  11D  12D  13D  14D      6D   7D   8D   9D  10D  11D  12D
15D  16D  17D  18D  19D  20D  21D     13D  14D  15D  16D  17D  18D  19D
22D  23D  24D  25D  26D  27D  28D     20D  21D  22D  23D  24D  25D  26D
29D  30D                              27D  28D  29D  30D  31D

Overnights  Maria  David  Unresolved  Nights
January         0     31           0      31
February        0     28           0      28
March           0     31           0      31
April           0     30           0      30
May             0     31           0      31
June           14     16           0      30
July           14     17           0      31
August          7     24           0      31
September       0     30           0      30
October         0     31           0      31
November        0     30           0      30
December        0     31           0      31
Total          35    330           0     365
Share        9.6%  90.4%        0.0%

Unresolved nights: 0

Handovers: 30
Mon 2027-06-07  David to Maria  Summer with Maria
Wed 2027-06-09  Maria to David  At all other times
Thu 2027-06-10  David to Maria  Summer with Maria
Mon 2027-06-14  Maria to David  At all other times
Wed 2027-06-16  David to Maria  Summer with Maria
Thu 2027-06-17  Maria to David  At all other times
Mon 2027-06-21  David to Maria  Summer with Maria
Wed 2027-06-23  Maria to David  At all other times
Thu 2027-06-24  David to Maria  Summer with Maria
Mon 2027-06-28  Maria to David  At all other times
Wed 2027-06-30  David to Maria  Summer with Maria
Thu 2027-07-01  Maria to David  At all other times
Mon 2027-07-05  David to Maria  Summer with Maria
Wed 2027-07-07  Maria to David  At all other times
Thu 2027-07-08  David to Maria  Summer with Maria
Mon 2027-07-12  Maria to David  At all other times
Wed 2027-07-14  David to Maria  Summer with Maria
Thu 2027-07-15  Maria to David  At all other times
Mon 2027-07-19  David to Maria  Summer with Maria
Wed 2027-07-21  Maria to David  At all other times
Thu 2027-07-22  David to Maria  Summer with Maria
Mon 2027-07-26  Maria to David  At all other times
Wed 2027-07-28  David to Maria  Summer with Maria
Thu 2027-07-29  Maria to David  At all other times
Mon 2027-08-02  David to Maria  Summer with Maria
Wed 2027-08-04  Maria to David  At all other times
Thu 2027-08-05  David to Maria  Summer with Maria
Mon 2027-08-09  Maria to David  At all other times
Wed 2027-08-11  David to Maria  Summer with Maria
Thu 2027-08-12  Maria to David  At all other times

Grids by priority            Line  Marked  Overridden
[regular] Summer with Maria     8      40           0
At all other times              2     325           0
