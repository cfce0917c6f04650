Parenting calendar for 2027
M = Maria, D = David, ? = unresolved

January 2027                          February 2027
Mon  Tue  Wed  Thu  Fri  Sat  Sun     Mon  Tue  Wed  Thu  Fri  Sat  Sun
                     1M   2M   3M      1M   2M   3M   4M   5D   6D   7M
 4M   5M   6M   7M   8M   9M  10M      8M   9M  10M  11M  12M  13M  14M
11M  12M  13M  14M  15D  16D  17M     15M  16M  17M  18M  19D  20D  21M
18M  19M  20M  21M  22M  23M  24M     22M  23M  24M  25M  26M  27M  28M
25M  26M  27M  28M  29D  30D  31M

March 2027                            April 2027
Mon  Tue  Wed  Thu  Fri  Sat  Sun     Mon  Tue  Wed  Thu  Fri  Sat  Sun
 1M   2M   3M   4M   5D   6D   7M                     1M   2D   3D   4M
 8M   9M  10M  11M  12M  13M  14M      5M   6M   7M   8M   9M  10M  11M
15M  16M  17M  18M  19D  20D  21M     12M  13M  14M  15M  16D  17D  18M
22M  23M  24M  25M  26D  27D  28D     19M  20M  21M  22M  23M  24M  25M
29M  30M  31M                         26M  27M  28M  29M  30D

May 2027                              June 2027
Mon  Tue  Wed  Thu  Fri  Sat  Sun     Mon  Tue  Wed  Thu  Fri  Sat  Sun
                          1D   2M           1M   2M   3M   4D   5D   6M
 3M   4M   5M   6M   7D   8D   9M      7M   8M   9M  10M  11D  12D  13D
10M  11M  12M  13M  14M  15M  16M     14D  15D  16D  17D  18M  19M  20M
17M  18M  19M  20M  21D  22D  23M     21M  22M  23M  24M  25D  26D  27D
24M  25M  26M  27M  28M  29M  30M     28D  29D  30D
31M

July 2027                             August 2027
Mon  Tue  Wed  Thu  Fri  Sat  Sun     Mon  Tue  Wed  Thu  Fri  Sat  Sun
                1D   2M   3M   4M                                    1M
 5M   6M   7M   8M   9D  10D  11D      2M   3M   4M   5M   6D   7D   8D
12D  13D  14D  15D  16M  17M  18M      9D  10D  11D  12D  13M  14M  15M
19M  20M  21M  22M  23D  24D  25D     16M  17M  18M  19M  20D  21D  22M
26D  27D  28D  29D  30M  31M          23M  24M  25M  26M  27M  28M  29M
                                      30M  31M

September 2027                        October 2027
Mon  Tue  Wed  Thu  Fri  Sat  Sun     Mon  Tue  Wed  Thu  Fri  Sat  Sun
           1M   2M   3D   4D   5M                          1D   2D   3M
 6M   7M   8M   9M  10M  11M  12M      4M   5M   6M   7M   8M   9M  10M
13M  14M  15M  16M  17D  18D  19M     11M  12M  13M  14M  15D  16D  17M
20M  21M  22M  23M  24M  25M  26M     18M  19M  20M  21M  22M  23M  24M
27M  28M  29M  30M                    25M  26M  27M  28M  29D  30D  31M

November 2027                         December 2027
Mon  Tue  Wed  Thu  Fri  Sat  Sun     Mon  Tue  Wed  Thu  Fri  Sat  Sun
 1M   2M   3M   4M   5D   6D   7M                1M   2M   3D   4D   5M
 8M   9M  10M  11M  12M  13M  14M      6M   7M   8M   9M  10M  11M  12M
15M  16M  17M  18M  19D  20D  21M     13M  14M  15M  16M  17D  18D  19M
22M  23M  24M  25M  26M  27M  28M     20M  21M  22M  23M  24D  25M  26D
29M  30M                              27D  28D  29D  30D  31D

Overnights  Maria  David  Unresolved  Nights
January        27      4           0      31
February       24      4           0      28
March          24      7           0      31
April          25      5           0      30
May            26      5           0      31
June           15     15           0      30
July           16     15           0      31
August         22      9           0      31
September      26      4           0      30
October        25      6           0      31
November       26      4           0      30
December       20     11           0      31
Total         276     89           0     365
Share       75.6%  24.4%        0.0%

Unresolved nights: 0

Handovers: 59
Fri 2027-01-15  Maria to David  First, third and fifth weekends
Sun 2027-01-17  David to Maria  Home
Fri 2027-01-29  Maria to David  First, third and fifth weekends
Sun 2027-01-31  David to Maria  Home
Fri 2027-02-05  Maria to David  First, third and fifth weekends
Sun 2027-02-07  David to Maria  Home
Fri 2027-02-19  Maria to David  First, third and fifth weekends
Sun 2027-02-21  David to Maria  Home
Fri 2027-03-05  Maria to David  First, third and fifth weekends
Sun 2027-03-07  David to Maria  Home
Fri 2027-03-19  Maria to David  First, third and fifth weekends
Sun 2027-03-21  David to Maria  Home
Fri 2027-03-26  Maria to David  Easter
Mon 2027-03-29  David to Maria  Home
Fri 2027-04-02  Maria to David  First, third and fifth weekends
Sun 2027-04-04  David to Maria  Home
Fri 2027-04-16  Maria to David  First, third and fifth weekends
Sun 2027-04-18  David to Maria  Home
Fri 2027-04-30  Maria to David  First, third and fifth weekends
Sun 2027-05-02  David to Maria  Home
Fri 2027-05-07  Maria to David  First, third and fifth weekends
Sun 2027-05-09  David to Maria  Home
Fri 2027-05-21  Maria to David  First, third and fifth weekends
Sun 2027-05-23  David to Maria  Home
Fri 2027-06-04  Maria to David  First, third and fifth weekends
Sun 2027-06-06  David to Maria  Home
Fri 2027-06-11  Maria to David  Summer
Fri 2027-06-18  David to Maria  Summer
Fri 2027-06-25  Maria to David  Summer
Fri 2027-07-02  David to Maria  Summer
Fri 2027-07-09  Maria to David  Summer
Fri 2027-07-16  David to Maria  Summer
Fri 2027-07-23  Maria to David  Summer
Fri 2027-07-30  David to Maria  Summer
Fri 2027-08-06  Maria to David  Summer
Fri 2027-08-13  David to Maria  Summer
Fri 2027-08-20  Maria to David  First, third and fifth weekends
Sun 2027-08-22  David to Maria  Home
Fri 2027-09-03  Maria to David  First, third and fifth weekends
Sun 2027-09-05  David to Maria  Home
Fri 2027-09-17  Maria to David  First, third and fifth weekends
Sun 2027-09-19  David to Maria  Home
Fri 2027-10-01  Maria to David  First, third and fifth weekends
Sun 2027-10-03  David to Maria  Home
Fri 2027-10-15  Maria to David  First, third and fifth weekends
Sun 2027-10-17  David to Maria  Home
Fri 2027-10-29  Maria to David  First, third and fifth weekends
Sun 2027-10-31  David to Maria  Home
Fri 2027-11-05  Maria to David  First, third and fifth weekends
Sun 2027-11-07  David to Maria  Home
Fri 2027-11-19  Maria to David  First, third and fifth weekends
Sun 2027-11-21  David to Maria  Home
Fri 2027-12-03  Maria to David  First, third and fifth weekends
Sun 2027-12-05  David to Maria  Home
Fri 2027-12-17  Maria to David  First, third and fifth weekends
Sun 2027-12-19  David to Maria  Home
Fri 2027-12-24  Maria to David  Christmas
Sat 2027-12-25  David to Maria  Christmas
Sun 2027-12-26  Maria to David  Winter break

Grids by priority                          Line  Marked  Overridden
[holiday] Thanksgiving                       16       4           0
[holiday] Easter                             21       3           0
[holiday] Memorial Day                       26       0           0  marks no night of 2027
[holiday] Christmas                          30       2           0
[break] Winter break                         35       9           0
[break] Summer                               40      66           0
[weekend] First, third and fifth weekends     7      57          13
[regular] Home                               11     365         128
