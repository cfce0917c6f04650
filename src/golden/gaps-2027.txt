Parenting calendar for 2027
M = Maria, D = David, ? = unresolved

January 2027                          February 2027
Mon  Tue  Wed  Thu  Fri  Sat  Sun     Mon  Tue  Wed  Thu  Fri  Sat  Sun
                     1?   2?   3?      1M   2M   3M   4M   5M   6M   7M
 4M   5M   6M   7M   8M   9M  10M      8M   9M  10M  11M  12M  13M  14M
11M  12M  13M  14M  15M  16M  17M     15M  16M  17M  18M  19M  20M  21M
18M  19M  20M  21M  22M  23M  24M     22M  23M  24M  25M  26M  27M  28M
25M  26M  27M  28M  29M  30M  31M

March 2027                            April 2027
Mon  Tue  Wed  Thu  Fri  Sat  Sun     Mon  Tue  Wed  Thu  Fri  Sat  Sun
 1M   2M   3M   4M   5M   6M   7M                     1M   2M   3M   4M
 8M   9M  10M  11M  12M  13M  14M      5M   6M   7M   8M   9M  10M  11M
15M  16M  17M  18M  19M  20M  21M     12M  13M  14M  15M  16M  17M  18M
22M  23M  24M  25M  26M  27M  28M     19M  20M  21M  22M  23M  24M  25M
29M  30M  31M                         26M  27M  28M  29M  30M

May 2027                              June 2027
Mon  Tue  Wed  Thu  Fri  Sat  Sun     Mon  Tue  Wed  Thu  Fri  Sat  Sun
                          1M   2M           1M   2M   3M   4M   5M   6M
 3M   4M   5M   6M   7M   8M   9M      7M   8M   9M  10M  11M  12M  13M
10M  11M  12M  13M  14M  15M  16M     14M  15M  16M  17M  18M  19M  20M
17M  18M  19M  20M  21M  22M  23M     21M  22M  23M  24M  25M  26M  27M
24M  25M  26M  27M  28M  29M  30M     28M  29M  30M
31M

July 2027                             August 2027
Mon  Tue  Wed  Thu  Fri  Sat  Sun     Mon  Tue  Wed  Thu  Fri  Sat  Sun
                1M   2M   3M   4M                                    1M
 5M   6M   7M   8M   9M  10M  11M      2M   3M   4M   5M   6M   7M   8M
12M  13M  14M  15M  16M  17M  18M      9M  10M  11M  12M  13M  14M  15M
19M  20M  21M  22M  23M  24M  25M     16M  17M  18M  19M  20M  21M  22M
26M  27M  28M  29M  30M  31M          23M  24M  25M  26M  27M  28M  29M
                                      30M  31M

September 2027                        October 2027
Mon  Tue  Wed  Thu  Fri  Sat  Sun     Mon  Tue  Wed  Thu  Fri  Sat  Sun
           1M   2M   3M   4M   5M                          1M   2M   3M
 6M   7M   8M   9M  10M  11M  12M      4M   5M   6M   7M   8M   9M  10M
13M  14M  15M  16M  17M  18M  19M     11M  12M  13M  14M  15M  16M  17M
20M  21M  22M  23M  24M  25M  26M     18M  19M  20M  21M  22M  23M  24M
27M  28M  29M  30M                    25M  26M  27M  28M  29M  30M  31M

November 2027                         December 2027
Mon  Tue  Wed  Thu  Fri  Sat  Sun     Mon  Tue  Wed  Thu  Fri  Sat  Sun
 1M   2M   3M   4M   5M   6M   7M                1M   2M   3M   4M   5M
 8M   9M  10M  11M  12M  13M  14M      6M   7M   8M   9M  10M  11M  12M
15M  16M  17M  18M  19M  20M  21M     13M  14M  15M  16M  17M  18M  19M
22M  23M  24M  25M  26M  27M  28M     20M  21M  22M  23M  24M  25M  26M
29M  30M                              27M  28M  29M  30M  31?

Overnights  Maria  David  Unresolved  Nights
January        28      0           3      31
February       28      0           0      28
March          31      0           0      31
April          30      0           0      30
May            31      0           0      31
June           30      0           0      30
July           31      0           0      31
August         31      0           0      31
September      30      0           0      30
October        31      0           0      31
November       30      0           0      30
December       30      0           1      31
Total         361      0           4     365
Share       98.9%   0.0%        1.1%

Unresolved nights: 4
Fri 2027-01-01  no grid marks this night
Sat 2027-01-02  no grid marks this night
Sun 2027-01-03  no grid marks this night
Fri 2027-12-31  no grid marks this night

Handovers: 0, and 2 not yet settled
Mon 2027-01-04  (unresolved) to Maria  Home
Fri 2027-12-31  Maria to (unresolved)  no grid

Grids by priority  Line  Marked  Overridden
[regular] Home        7     361           0
