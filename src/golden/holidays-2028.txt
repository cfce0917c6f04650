Parenting calendar for 2028
M = Maria, D = David, ? = unresolved

January 2028                          February 2028
Mon  Tue  Wed  Thu  Fri  Sat  Sun     Mon  Tue  Wed  Thu  Fri  Sat  Sun
                          1D   2D           1M   2M   3M   4D   5D   6M
 3M   4M   5M   6M   7D   8D   9M      7M   8M   9M  10M  11M  12M  13M
10M  11M  12M  13M  14M  15M  16M     14M  15M  16M  17M  18D  19D  20M
17M  18M  19M  20M  21D  22D  23M     21M  22M  23M  24M  25M  26M  27M
24M  25M  26M  27M  28M  29M  30M     28M  29M
31M

March 2028                            April 2028
Mon  Tue  Wed  Thu  Fri  Sat  Sun     Mon  Tue  Wed  Thu  Fri  Sat  Sun
           1M   2M   3D   4D   5M                               1D   2M
 6M   7M   8M   9M  10M  11M  12M      3M   4M   5M   6M   7D   8D   9M
13M  14M  15M  16M  17D  18D  19M     10M  11M  12M  13M  14M  15M  16M
20M  21M  22M  23M  24M  25M  26M     17M  18M  19M  20M  21D  22D  23M
27M  28M  29M  30M  31D               24M  25M  26M  27M  28M  29M  30M

May 2028                              June 2028
Mon  Tue  Wed  Thu  Fri  Sat  Sun     Mon  Tue  Wed  Thu  Fri  Sat  Sun
 1M   2M   3M   4M   5D   6D   7M                     1M   2D   3D   4M
 8M   9M  10M  11M  12M  13M  14M      5M   6M   7M   8M   9D  10D  11D
15M  16M  17M  18M  19D  20D  21M     12D  13D  14D  15D  16M  17M  18M
22M  23M  24M  25M  26D  27D  28D     19M  20M  21M  22M  23D  24D  25D
29M  30M  31M                         26D  27D  28D  29D  30M

July 2028                             August 2028
Mon  Tue  Wed  Thu  Fri  Sat  Sun     Mon  Tue  Wed  Thu  Fri  Sat  Sun
                          1M   2M           1M   2M   3M   4D   5D   6D
 3M   4M   5M   6M   7D   8D   9D      7D   8D   9D  10D  11M  12M  13M
10D  11D  12D  13D  14M  15M  16M     14M  15M  16M  17M  18D  19D  20M
17M  18M  19M  20M  21D  22D  23D     21M  22M  23M  24M  25M  26M  27M
24D  25D  26D  27D  28M  29M  30M     28M  29M  30M  31M
31M

September 2028                        October 2028
Mon  Tue  Wed  Thu  Fri  Sat  Sun     Mon  Tue  Wed  Thu  Fri  Sat  Sun
                     1D   2D   3M                                    1M
 4M   5M   6M   7M   8M   9M  10M      2M   3M   4M   5M   6D   7D   8M
11M  12M  13M  14M  15D  16D  17M      9M  10M  11M  12M  13M  14M  15M
18M  19M  20M  21M  22M  23M  24M     16M  17M  18M  19M  20D  21D  22M
25M  26M  27M  28M  29D  30D          23M  24M  25M  26M  27M  28M  29M
                                      30M  31M

November 2028                         December 2028
Mon  Tue  Wed  Thu  Fri  Sat  Sun     Mon  Tue  Wed  Thu  Fri  Sat  Sun
           1M   2M   3D   4D   5M                          1D   2D   3M
 6M   7M   8M   9M  10M  11M  12M      4M   5M   6M   7M   8M   9M  10M
13M  14M  15M  16M  17D  18D  19M     11M  12M  13M  14M  15D  16D  17M
20M  21M  22D  23D  24D  25D  26M     18M  19M  20M  21M  22M  23M  24M
27M  28M  29M  30M                    25D  26M  27M  28M  29M  30M  31M

Overnights  Maria  David  Unresolved  Nights
January        25      6           0      31
February       25      4           0      29
March          26      5           0      31
April          25      5           0      30
May            24      7           0      31
June           14     16           0      30
July           17     14           0      31
August         22      9           0      31
September      24      6           0      30
October        27      4           0      31
November       22      8           0      30
December       26      5           0      31
Total         277     89           0     366
Share       75.7%  24.3%        0.0%

Unresolved nights: 0

Handovers: 61
Mon 2028-01-03  David to Maria  Home
Fri 2028-01-07  Maria to David  First, third and fifth weekends
Sun 2028-01-09  David to Maria  Home
Fri 2028-01-21  Maria to David  First, third and fifth weekends
Sun 2028-01-23  David to Maria  Home
Fri 2028-02-04  Maria to David  First, third and fifth weekends
Sun 2028-02-06  David to Maria  Home
Fri 2028-02-18  Maria to David  First, third and fifth weekends
Sun 2028-02-20  David to Maria  Home
Fri 2028-03-03  Maria to David  First, third and fifth weekends
Sun 2028-03-05  David to Maria  Home
Fri 2028-03-17  Maria to David  First, third and fifth weekends
Sun 2028-03-19  David to Maria  Home
Fri 2028-03-31  Maria to David  First, third and fifth weekends
Sun 2028-04-02  David to Maria  Home
Fri 2028-04-07  Maria to David  First, third and fifth weekends
Sun 2028-04-09  David to Maria  Home
Fri 2028-04-21  Maria to David  First, third and fifth weekends
Sun 2028-04-23  David to Maria  Home
Fri 2028-05-05  Maria to David  First, third and fifth weekends
Sun 2028-05-07  David to Maria  Home
Fri 2028-05-19  Maria to David  First, third and fifth weekends
Sun 2028-05-21  David to Maria  Home
Fri 2028-05-26  Maria to David  Memorial Day
Mon 2028-05-29  David to Maria  Home
Fri 2028-06-02  Maria to David  First, third and fifth weekends
Sun 2028-06-04  David to Maria  Home
Fri 2028-06-09  Maria to David  Summer
Fri 2028-06-16  David to Maria  Summer
Fri 2028-06-23  Maria to David  Summer
Fri 2028-06-30  David to Maria  Summer
Fri 2028-07-07  Maria to David  Summer
Fri 2028-07-14  David to Maria  Summer
Fri 2028-07-21  Maria to David  Summer
Fri 2028-07-28  David to Maria  Summer
Fri 2028-08-04  Maria to David  Summer
Fri 2028-08-11  David to Maria  Summer
Fri 2028-08-18  Maria to David  First, third and fifth weekends
Sun 2028-08-20  David to Maria  Home
Fri 2028-09-01  Maria to David  First, third and fifth weekends
Sun 2028-09-03  David to Maria  Home
Fri 2028-09-15  Maria to David  First, third and fifth weekends
Sun 2028-09-17  David to Maria  Home
Fri 2028-09-29  Maria to David  First, third and fifth weekends
Sun 2028-10-01  David to Maria  Home
Fri 2028-10-06  Maria to David  First, third and fifth weekends
Sun 2028-10-08  David to Maria  Home
Fri 2028-10-20  Maria to David  First, third and fifth weekends
Sun 2028-10-22  David to Maria  Home
Fri 2028-11-03  Maria to David  First, third and fifth weekends
Sun 2028-11-05  David to Maria  Home
Fri 2028-11-17  Maria to David  First, third and fifth weekends
Sun 2028-11-19  David to Maria  Home
Wed 2028-11-22  Maria to David  Thanksgiving
Sun 2028-11-26  David to Maria  Home
Fri 2028-12-01  Maria to David  First, third and fifth weekends
Sun 2028-12-03  David to Maria  Home
Fri 2028-12-15  Maria to David  First, third and fifth weekends
Sun 2028-12-17  David to Maria  Home
Mon 2028-12-25  Maria to David  Christmas
Tue 2028-12-26  David to Maria  Winter break

Grids by priority                          Line  Marked  Overridden
[holiday] Thanksgiving                       16       4           0
[holiday] Easter                             21       3           0
[holiday] Memorial Day                       26       3           0
[holiday] Christmas                          30       2           0
[break] Winter break                         35       8           0
[break] Summer                               40      68           0
[weekend] First, third and fifth weekends     7      57          13
[regular] Home                               11     366         132
