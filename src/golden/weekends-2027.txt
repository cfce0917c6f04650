Parenting calendar for 2027
M = Maria, D = David, ? = unresolved

January 2027                          February 2027
Sun  Mon  Tue  Wed  Thu  Fri  Sat     Sun  Mon  Tue  Wed  Thu  Fri  Sat
                          1M   2M           1M   2M   3M   4M   5M   6M
 3M   4M   5M   6M   7M   8D   9D      7M   8M   9M  10M  11M  12D  13D
10M  11M  12M  13M  14M  15M  16M     14M  15M  16M  17M  18M  19M  20M
17M  18M  19M  20M  21M  22D  23D     21M  22M  23M  24M  25M  26D  27D
24M  25M  26M  27M  28M  29M  30M     28M
31M

March 2027                            April 2027
Sun  Mon  Tue  Wed  Thu  Fri  Sat     Sun  Mon  Tue  Wed  Thu  Fri  Sat
      1M   2M   3M   4M   5M   6M                          1M   2M   3M
 7M   8M   9M  10M  11M  12D  13D      4M   5M   6M   7M   8M   9D  10D
14M  15M  16M  17M  18M  19M  20M     11M  12M  13M  14M  15M  16M  17M
21M  22M  23M  24M  25M  26D  27D     18M  19M  20M  21M  22M  23D  24D
28M  29M  30M  31M                    25M  26M  27M  28M  29M  30M

May 2027                              June 2027
Sun  Mon  Tue  Wed  Thu  Fri  Sat     Sun  Mon  Tue  Wed  Thu  Fri  Sat
                               1M                1M   2M   3M   4M   5M
 2M   3M   4M   5M   6M   7M   8M      6M   7M   8M   9M  10M  11D  12D
 9M  10M  11M  12M  13M  14D  15D     13M  14M  15M  16M  17M  18M  19M
16M  17M  18M  19M  20M  21M  22M     20M  21M  22M  23M  24M  25D  26D
23M  24M  25M  26M  27M  28D  29D     27M  28M  29M  30M
30M  31M

July 2027                             August 2027
Sun  Mon  Tue  Wed  Thu  Fri  Sat     Sun  Mon  Tue  Wed  Thu  Fri  Sat
                     1M   2M   3M      1M   2M   3M   4M   5M   6M   7M
 4M   5M   6M   7M   8M   9D  10D      8M   9M  10M  11M  12M  13D  14D
11M  12M  13M  14M  15M  16M  17M     15M  16M  17M  18M  19M  20M  21M
18M  19M  20M  21M  22M  23D  24D     22M  23M  24M  25M  26M  27D  28D
25M  26M  27M  28M  29M  30M  31M     29M  30M  31M

September 2027                        October 2027
Sun  Mon  Tue  Wed  Thu  Fri  Sat     Sun  Mon  Tue  Wed  Thu  Fri  Sat
                1M   2M   3M   4M                               1M   2M
 5M   6M   7M   8M   9M  10D  11D      3M   4M   5M   6M   7M   8D   9D
12M  13M  14M  15M  16M  17M  18M     10M  11M  12M  13M  14M  15M  16M
19M  20M  21M  22M  23M  24D  25D     17M  18M  19M  20M  21M  22D  23D
26M  27M  28M  29M  30M               24M  25M  26M  27M  28M  29M  30M
                                      31M

November 2027                         December 2027
Sun  Mon  Tue  Wed  Thu  Fri  Sat     Sun  Mon  Tue  Wed  Thu  Fri  Sat
      1M   2M   3M   4M   5M   6M                     1M   2M   3M   4M
 7M   8M   9M  10M  11M  12D  13D      5M   6M   7M   8M   9M  10D  11D
14M  15M  16M  17M  18M  19M  20M     12M  13M  14M  15M  16M  17M  18M
21M  22M  23M  24M  25M  26M  27M     19M  20M  21M  22M  23M  24D  25D
28M  29M  30M                         26D  27M  28M  29M  30M  31M

Overnights  Maria  David  Unresolved  Nights
January        27      4           0      31
February       24      4           0      28
March          27      4           0      31
April          26      4           0      30
May            27      4           0      31
June           26      4           0      30
July           27      4           0      31
August         27      4           0      31
September      26      4           0      30
October        27      4           0      31
November       28      2           0      30
December       26      5           0      31
Total         318     47           0     365
Share       87.1%  12.9%        0.0%

Unresolved nights: 0

Handovers: 46
Fri 2027-01-08  Maria to David  Second and fourth weekends
Sun 2027-01-10  David to Maria  At all other times
Fri 2027-01-22  Maria to David  Second and fourth weekends
Sun 2027-01-24  David to Maria  At all other times
Fri 2027-02-12  Maria to David  Second and fourth weekends
Sun 2027-02-14  David to Maria  At all other times
Fri 2027-02-26  Maria to David  Second and fourth weekends
Sun 2027-02-28  David to Maria  At all other times
Fri 2027-03-12  Maria to David  Second and fourth weekends
Sun 2027-03-14  David to Maria  At all other times
Fri 2027-03-26  Maria to David  Second and fourth weekends
Sun 2027-03-28  David to Maria  At all other times
Fri 2027-04-09  Maria to David  Second and fourth weekends
Sun 2027-04-11  David to Maria  At all other times
Fri 2027-04-23  Maria to David  Second and fourth weekends
Sun 2027-04-25  David to Maria  At all other times
Fri 2027-05-14  Maria to David  Second and fourth weekends
Sun 2027-05-16  David to Maria  At all other times
Fri 2027-05-28  Maria to David  Second and fourth weekends
Sun 2027-05-30  David to Maria  At all other times
Fri 2027-06-11  Maria to David  Second and fourth weekends
Sun 2027-06-13  David to Maria  At all other times
Fri 2027-06-25  Maria to David  Second and fourth weekends
Sun 2027-06-27  David to Maria  At all other times
Fri 2027-07-09  Maria to David  Second and fourth weekends
Sun 2027-07-11  David to Maria  At all other times
Fri 2027-07-23  Maria to David  Second and fourth weekends
Sun 2027-07-25  David to Maria  At all other times
Fri 2027-08-13  Maria to David  Second and fourth weekends
Sun 2027-08-15  David to Maria  At all other times
Fri 2027-08-27  Maria to David  Second and fourth weekends
Sun 2027-08-29  David to Maria  At all other times
Fri 2027-09-10  Maria to David  Second and fourth weekends
Sun 2027-09-12  David to Maria  At all other times
Fri 2027-09-24  Maria to David  Second and fourth weekends
Sun 2027-09-26  David to Maria  At all other times
Fri 2027-10-08  Maria to David  Second and fourth weekends
Sun 2027-10-10  David to Maria  At all other times
Fri 2027-10-22  Maria to David  Second and fourth weekends
Sun 2027-10-24  David to Maria  At all other times
Fri 2027-11-12  Maria to David  Second and fourth weekends
Sun 2027-11-14  David to Maria  At all other times
Fri 2027-12-10  Maria to David  Second and fourth weekends
Sun 2027-12-12  David to Maria  At all other times
Fri 2027-12-24  Maria to David  Christmas
Mon 2027-12-27  David to Maria  At all other times

Grids by priority                     Line  Marked  Overridden
[holiday] Thanksgiving                  12       4           0
[holiday] Christmas                     17       2           0
[regular] Second and fourth weekends     8      48           3
At all other times                       5     314           0
