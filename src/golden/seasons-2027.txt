Parenting calendar for 2027
M = Maria, D = David, ? = unresolved

January 2027                          February 2027
Sun  Mon  Tue  Wed  Thu  Fri  Sat     Sun  Mon  Tue  Wed  Thu  Fri  Sat
                          1D   2D           1M   2M   3M   4M   5M   6M
 3D   4D   5M   6M   7M   8M   9M      7M   8M   9M  10M  11M  12M  13M
10M  11M  12M  13M  14M  15M  16M     14M  15M  16M  17M  18M  19M  20M
17M  18M  19M  20M  21M  22M  23M     21M  22M  23M  24M  25M  26M  27D
24M  25M  26M  27M  28M  29M  30D     28M
31M

March 2027                            April 2027
Sun  Mon  Tue  Wed  Thu  Fri  Sat     Sun  Mon  Tue  Wed  Thu  Fri  Sat
      1M   2M   3M   4M   5M   6M                          1M   2M   3M
 7M   8M   9M  10M  11M  12M  13M      4M   5M   6M   7M   8M   9M  10M
14M  15M  16M  17M  18M  19M  20M     11M  12M  13M  14M  15M  16M  17M
21M  22M  23M  24M  25M  26M  27D     18M  19M  20M  21M  22M  23M  24D
28M  29M  30M  31M                    25M  26M  27M  28M  29M  30M

May 2027                              June 2027
Sun  Mon  Tue  Wed  Thu  Fri  Sat     Sun  Mon  Tue  Wed  Thu  Fri  Sat
                               1D                1D   2D   3D   4D   5D
 2D   3D   4D   5D   6D   7D   8D      6D   7D   8D   9D  10D  11D  12D
 9D  10D  11D  12D  13D  14D  15D     13D  14D  15D  16D  17D  18D  19D
16D  17D  18D  19D  20D  21D  22D     20D  21D  22D  23D  24D  25D  26D
23D  24D  25D  26D  27D  28D  29D     27D  28D  29D  30D
30D  31D

July 2027                             August 2027
Sun  Mon  Tue  Wed  Thu  Fri  Sat     Sun  Mon  Tue  Wed  Thu  Fri  Sat
                     1D   2D   3D      1D   2D   3D   4D   5D   6D   7D
 4D   5D   6D   7D   8D   9D  10D      8D   9D  10D  11D  12D  13D  14D
11D  12D  13D  14D  15D  16D  17D     15D  16D  17D  18D  19D  20D  21D
18D  19D  20D  21D  22D  23D  24D     22D  23D  24D  25D  26D  27D  28D
25D  26D  27D  28D  29D  30D  31D     29D  30D  31D

September 2027                        October 2027
Sun  Mon  Tue  Wed  Thu  Fri  Sat     Sun  Mon  Tue  Wed  Thu  Fri  Sat
                1M   2M   3M   4M                               1M   2M
 5M   6M   7M   8M   9M  10M  11M      3M   4M   5M   6M   7M   8M   9M
12M  13M  14M  15M  16M  17M  18M     10M  11M  12M  13M  14M  15M  16M
19M  20M  21M  22M  23M  24M  25D     17M  18M  19M  20M  21M  22M  23M
26M  27M  28M  29M  30M               24M  25M  26M  27M  28M  29M  30D
                                      31M

November 2027                         December 2027
Sun  Mon  Tue  Wed  Thu  Fri  Sat     Sun  Mon  Tue  Wed  Thu  Fri  Sat
      1M   2M   3M   4M   5M   6M                     1M   2M   3M   4M
 7M   8M   9M  10M  11M  12M  13M      5M   6M   7M   8M   9M  10M  11M
14M  15M  16M  17M  18M  19M  20M     12M  13M  14M  15M  16M  17M  18M
21M  22M  23M  24M  25M  26M  27D     19M  20M  21M  22M  23M  24M  25D
28M  29M  30M                         26M  27M  28M  29M  30M  31M

Overnights  Maria  David  Unresolved  Nights
January        26      5           0      31
February       27      1           0      28
March          30      1           0      31
April          29      1           0      30
May             0     31           0      31
June            0     30           0      30
July            0     31           0      31
August          0     31           0      31
September      29      1           0      30
October        30      1           0      31
November       29      1           0      30
December       30      1           0      31
Total         230    135           0     365
Share       63.0%  37.0%        0.0%

Unresolved nights: 0

Handovers: 19
Tue 2027-01-05  David to Maria  Spring
Sat 2027-01-30  Maria to David  Month's end
Sun 2027-01-31  David to Maria  Spring
Sat 2027-02-27  Maria to David  Month's end
Sun 2027-02-28  David to Maria  Spring
Sat 2027-03-27  Maria to David  Month's end
Sun 2027-03-28  David to Maria  Spring
Sat 2027-04-24  Maria to David  Month's end
Sun 2027-04-25  David to Maria  Spring
Sat 2027-05-01  Maria to David  Summer
Wed 2027-09-01  David to Maria  Autumn
Sat 2027-09-25  Maria to David  Month's end
Sun 2027-09-26  David to Maria  Autumn
Sat 2027-10-30  Maria to David  Month's end
Sun 2027-10-31  David to Maria  Autumn
Sat 2027-11-27  Maria to David  Month's end
Sun 2027-11-28  David to Maria  Autumn
Sat 2027-12-25  Maria to David  Month's end
Sun 2027-12-26  David to Maria  Autumn

Grids by priority      Line  Marked  Overridden
[holiday] New Year       19       5           0
[weekend] Month's end    24      12           0
[regular] Spring          7     120           8
[regular] Summer         11     123           4
[regular] Autumn         15     122           5
