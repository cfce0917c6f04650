Parenting calendar for 2027
M = Maria, D = David, ? = unresolved

January 2027                          February 2027
Sun  Mon  Tue  Wed  Thu  Fri  Sat     Sun  Mon  Tue  Wed  Thu  Fri  Sat
                          1M   2M           1M   2M   3M   4M   5M   6M
 3M   4M   5M   6M   7M   8M   9M      7M   8M   9M  10M  11M  12M  13M
10M  11M  12M  13M  14M  15M  16M     14M  15M  16M  17M  18M  19M  20M
17M  18M  19M  20M  21M  22M  23M     21M  22M  23M  24M  25M  26M  27M
24M  25M  26M  27M  28M  29M  30M     28M
31M

March 2027                            April 2027
Sun  Mon  Tue  Wed  Thu  Fri  Sat     Sun  Mon  Tue  Wed  Thu  Fri  Sat
      1M   2M   3M   4M   5M   6M                          1M   2M   3M
 7M   8M   9M  10M  11M  12M  13M      4M   5M   6M   7M   8M   9M  10M
14M  15M  16M  17M  18M  19M  20M     11M  12M  13M  14M  15M  16M  17M
21M  22M  23M  24M  25M  26M  27M     18M  19M  20M  21M  22M  23M  24M
28M  29M  30M  31M                    25M  26M  27M  28M  29M  30M

May 2027                              June 2027
Sun  Mon  Tue  Wed  Thu  Fri  Sat     Sun  Mon  Tue  Wed  Thu  Fri  Sat
                               1M                1M   2M   3M   4M   5M
 2M   3M   4M   5M   6M   7M   8M      6M   7M   8M   9M  10M  11M  12M
 9M  10M  11M  12M  13M  14M  15M     13M  14M  15M  16M  17M  18M  19M
16M  17M  18M  19M  20M  21M  22M     20M  21M  22M  23M  24M  25M  26M
23M  24M  25M  26M  27M  28M  29M     27M  28M  29M  30M
30M  31M

July 2027                             August 2027
Sun  Mon  Tue  Wed  Thu  Fri  Sat     Sun  Mon  Tue  Wed  Thu  Fri  Sat
                     1M   2M   3M      1M   2M   3M   4M   5M   6M   7M
 4D   5?   6D   7M   8M   9M  10M      8M   9M  10M  11M  12M  13M  14M
11M  12M  13M  14M  15M  16M  17M     15M  16M  17M  18M  19M  20M  21M
18M  19M  20M  21M  22M  23M  24M     22M  23M  24M  25M  26M  27M  28M
25M  26M  27M  28M  29M  30M  31M     29M  30M  31M

September 2027                        October 2027
Sun  Mon  Tue  Wed  Thu  Fri  Sat     Sun  Mon  Tue  Wed  Thu  Fri  Sat
                1M   2M   3M   4M                               1M   2M
 5M   6M   7M   8M   9M  10M  11M      3M   4M   5M   6M   7M   8M   9M
12M  13M  14M  15M  16M  17M  18M     10M  11M  12M  13M  14M  15M  16M
19M  20M  21M  22M  23M  24M  25M     17M  18M  19M  20M  21M  22M  23M
26M  27M  28M  29M  30M               24M  25M  26M  27M  28M  29M  30M
                                      31M

November 2027                         December 2027
Sun  Mon  Tue  Wed  Thu  Fri  Sat     Sun  Mon  Tue  Wed  Thu  Fri  Sat
      1M   2M   3M   4M   5M   6M                     1M   2M   3M   4M
 7M   8M   9M  10M  11M  12M  13M      5M   6M   7M   8M   9M  10M  11M
14M  15M  16M  17M  18M  19M  20M     12M  13M  14M  15M  16M  17M  18M
21M  22M  23M  24M  25M  26M  27M     19M  20M  21M  22M  23M  24M  25M
28M  29M  30M                         26M  27M  28M  29M  30M  31M

Overnights  Maria  David  Unresolved  Nights
January        31      0           0      31
February       28      0           0      28
March          31      0           0      31
April          30      0           0      30
May            31      0           0      31
June           30      0           0      30
July           28      2           1      31
August         31      0           0      31
September      30      0           0      30
October        31      0           0      31
November       30      0           0      30
December       31      0           0      31
Total         362      2           1     365
Share       99.2%   0.5%        0.3%

Unresolved nights: 1
Mon 2027-07-05  grids of equal priority conflict
  Independence Day (line 8) says David
  Maria's birthday (line 12) says Maria

Handovers: 2, and 2 not yet settled
Sun 2027-07-04  Maria to David         Independence Day
Mon 2027-07-05  David to (unresolved)  Independence Day, Maria's birthday
Tue 2027-07-06  (unresolved) to David  Order of June 2027
Wed 2027-07-07  David to Maria         At all other times

Grids by priority            Line  Marked  Overridden
[court] Order of June 2027     16       1           0
[holiday] Independence Day      8       3           1
[birthday] Maria's birthday    12       2           1
At all other times              5     362           0
