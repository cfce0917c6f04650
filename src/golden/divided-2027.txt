Parenting calendar for 2027
M = Maria, D = David, ? = unresolved

January 2027                          February 2027
Sun  Mon  Tue  Wed  Thu  Fri  Sat     Sun  Mon  Tue  Wed  Thu  Fri  Sat
                          1M   2M           1M   2M   3M   4M   5M   6M
 3M   4M   5M   6M   7M   8M   9M      7M   8M   9M  10M  11M  12M  13M
10M  11M  12M  13M  14M  15M  16M     14M  15M  16M  17M  18M  19M  20M
17M  18M  19M  20M  21M  22M  23M     21M  22M  23M  24M  25M  26M  27M
24M  25M  26M  27M  28M  29M  30M     28M
31M

March 2027                            April 2027
Sun  Mon  Tue  Wed  Thu  Fri  Sat     Sun  Mon  Tue  Wed  Thu  Fri  Sat
      1M   2M   3M   4M   5M   6M                          1M   2M   3M
 7M   8M   9M  10M  11M  12M  13M      4M   5M   6M   7M   8M   9M  10M
14M  15M  16M  17M  18M  19M  20M     11M  12M  13M  14M  15M  16M  17M
21M  22M  23M  24M  25M  26M  27M     18M  19M  20M  21M  22M  23M  24M
28M  29M  30M  31M                    25M  26M  27M  28M  29M  30M

May 2027                              June 2027
Sun  Mon  Tue  Wed  Thu  Fri  Sat     Sun  Mon  Tue  Wed  Thu  Fri  Sat
                               1M                1M   2M   3M   4M   5M
 2M   3M   4M   5M   6M   7M   8M      6M   7M   8M   9M  10M  11M  12M
 9M  10M  11M  12M  13M  14M  15M     13M  14M  15M  16M  17M  18M  19M
16M  17M  18M  19M  20M  21M  22M     20M  21M  22M  23M  24M  25M  26M
23M  24M  25M  26M  27M  28M  29M     27M  28M  29M  30M
30M  31M

July 2027                             August 2027
Sun  Mon  Tue  Wed  Thu  Fri  Sat     Sun  Mon  Tue  Wed  Thu  Fri  Sat
                     1M   2M   3M      1M   2M   3M   4M   5M   6M   7M
 4M   5M   6M   7M   8M   9M  10M      8M   9M  10M  11M  12M  13M  14M
11M  12M  13M  14M  15M  16M  17M     15M  16M  17M  18M  19M  20M  21M
18M  19M  20M  21M  22M  23M  24M     22M  23M  24M  25M  26M  27M  28M
25M  26M  27M  28M  29M  30M  31M     29M  30M  31M

September 2027                        October 2027
Sun  Mon  Tue  Wed  Thu  Fri  Sat     Sun  Mon  Tue  Wed  Thu  Fri  Sat
                1M   2M   3M   4M                               1M   2M
 5M   6M   7M   8M   9M  10M  11M      3M   4M   5M   6M   7M   8M   9M
12M  13M  14M  15M  16M  17M  18M     10M  11M  12M  13M  14M  15M  16M
19M  20M  21M  22M  23M  24M  25M     17M  18M  19M  20M  21M  22M  23M
26M  27M  28M  29M  30M               24M  25M  26M  27M  28M  29M  30M
                                      31M

November 2027                         December 2027
Sun  Mon  Tue  Wed  Thu  Fri  Sat     Sun  Mon  Tue  Wed  Thu  Fri  Sat
      1M   2M   3M   4M   5D   6D                     1M   2M   3D   4D
 7M   8M   9M  10M  11M  12D  13D      5M   6M   7M   8M   9M  10M  11M
14M  15M  16M  17M  18M  19D  20D     12M  13M  14M  15M  16M  17M  18M
21M  22M  23M  24D  25D  26M  27D     19M  20M  21M  22M  23M  24M  25M
28M  29M  30M                         26M  27M  28M  29M  30M  31M

Overnights  Maria  David  Unresolved  Nights
January        31      0           0      31
February       28      0           0      28
March          31      0           0      31
April          30      0           0      30
May            31      0           0      31
June           30      0           0      30
July           31      0           0      31
August         31      0           0      31
September      30      0           0      30
October        31      0           0      31
November       21      9           0      30
December       29      2           0      31
Total         354     11           0     365
Share       97.0%   3.0%        0.0%

Unresolved nights: 0

Handovers: 12
Fri 2027-11-05  Maria to David  Autumn Fridays
Sun 2027-11-07  David to Maria  At all other times
Fri 2027-11-12  Maria to David  Autumn Fridays
Sun 2027-11-14  David to Maria  At all other times
Fri 2027-11-19  Maria to David  Autumn Fridays
Sun 2027-11-21  David to Maria  At all other times
Wed 2027-11-24  Maria to David  Thanksgiving
Fri 2027-11-26  David to Maria  Thanksgiving
Sat 2027-11-27  Maria to David  Autumn Fridays
Sun 2027-11-28  David to Maria  At all other times
Fri 2027-12-03  Maria to David  Autumn Fridays
Sun 2027-12-05  David to Maria  At all other times

Grids by priority         Line  Marked  Overridden
[holiday] Thanksgiving       8       3           0
[regular] Autumn Fridays    13      10           1
At all other times           5     353           0
