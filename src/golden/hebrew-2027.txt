Parenting calendar for 2027
‎א‎ = ‎שרה‎, ‎ב‎ = ‎דוד‎, ? = unresolved

January 2027                          February 2027
Sun  Mon  Tue  Wed  Thu  Fri  Sat     Sun  Mon  Tue  Wed  Thu  Fri  Sat
                          1‎ב‎   2‎ב‎           1‎א‎   2‎א‎   3‎א‎   4‎א‎   5‎ב‎   6‎ב‎
 3‎א‎   4‎א‎   5‎א‎   6‎א‎   7‎א‎   8‎א‎   9‎א‎      7‎א‎   8‎א‎   9‎א‎  10‎א‎  11‎א‎  12‎א‎  13‎א‎
10‎א‎  11‎א‎  12‎א‎  13‎א‎  14‎א‎  15‎ב‎  16‎ב‎     14‎א‎  15‎א‎  16‎א‎  17‎א‎  18‎א‎  19‎ב‎  20‎ב‎
17‎א‎  18‎א‎  19‎א‎  20‎א‎  21‎א‎  22‎א‎  23‎א‎     21‎א‎  22‎א‎  23‎א‎  24‎א‎  25‎א‎  26‎א‎  27‎א‎
24‎א‎  25‎א‎  26‎א‎  27‎א‎  28‎א‎  29‎א‎  30‎א‎     28‎א‎
31‎א‎

March 2027                            April 2027
Sun  Mon  Tue  Wed  Thu  Fri  Sat     Sun  Mon  Tue  Wed  Thu  Fri  Sat
      1‎א‎   2‎א‎   3‎א‎   4‎א‎   5‎ב‎   6‎ב‎                          1‎א‎   2‎ב‎   3‎ב‎
 7‎א‎   8‎א‎   9‎א‎  10‎א‎  11‎א‎  12‎א‎  13‎א‎      4‎א‎   5‎א‎   6‎א‎   7‎א‎   8‎א‎   9‎א‎  10‎א‎
14‎א‎  15‎א‎  16‎א‎  17‎א‎  18‎א‎  19‎ב‎  20‎ב‎     11‎א‎  12‎א‎  13‎א‎  14‎א‎  15‎א‎  16‎א‎  17‎ב‎
21‎א‎  22‎א‎  23‎א‎  24‎א‎  25‎א‎  26‎א‎  27‎א‎     18‎א‎  19‎א‎  20‎א‎  21‎א‎  22‎א‎  23‎א‎  24‎א‎
28‎א‎  29‎א‎  30‎א‎  31‎א‎                    25‎א‎  26‎א‎  27‎א‎  28‎א‎  29‎א‎  30‎א‎

May 2027                              June 2027
Sun  Mon  Tue  Wed  Thu  Fri  Sat     Sun  Mon  Tue  Wed  Thu  Fri  Sat
                               1‎א‎                1‎א‎   2‎א‎   3‎א‎   4‎ב‎   5‎ב‎
 2‎א‎   3‎א‎   4‎א‎   5‎א‎   6‎א‎   7‎ב‎   8‎ב‎      6‎א‎   7‎א‎   8‎א‎   9‎א‎  10‎א‎  11‎א‎  12‎א‎
 9‎א‎  10‎א‎  11‎א‎  12‎א‎  13‎א‎  14‎א‎  15‎א‎     13‎א‎  14‎א‎  15‎א‎  16‎א‎  17‎א‎  18‎ב‎  19‎ב‎
16‎א‎  17‎א‎  18‎א‎  19‎א‎  20‎א‎  21‎ב‎  22‎ב‎     20‎א‎  21‎א‎  22‎א‎  23‎א‎  24‎א‎  25‎א‎  26‎א‎
23‎א‎  24‎א‎  25‎א‎  26‎א‎  27‎א‎  28‎א‎  29‎א‎     27‎א‎  28‎א‎  29‎א‎  30‎א‎
30‎א‎  31‎א‎

July 2027                             August 2027
Sun  Mon  Tue  Wed  Thu  Fri  Sat     Sun  Mon  Tue  Wed  Thu  Fri  Sat
                     1‎א‎   2‎ב‎   3‎ב‎      1‎א‎   2‎א‎   3‎א‎   4‎א‎   5‎א‎   6‎ב‎   7‎ב‎
 4‎א‎   5‎א‎   6‎א‎   7‎א‎   8‎א‎   9‎א‎  10‎א‎      8‎א‎   9‎א‎  10‎א‎  11‎א‎  12‎א‎  13‎א‎  14‎א‎
11‎א‎  12‎א‎  13‎א‎  14‎א‎  15‎א‎  16‎ב‎  17‎ב‎     15‎א‎  16‎א‎  17‎א‎  18‎א‎  19‎א‎  20‎ב‎  21‎ב‎
18‎א‎  19‎א‎  20‎א‎  21‎א‎  22‎א‎  23‎א‎  24‎א‎     22‎א‎  23‎א‎  24‎א‎  25‎א‎  26‎א‎  27‎א‎  28‎א‎
25‎א‎  26‎א‎  27‎א‎  28‎א‎  29‎א‎  30‎א‎  31‎א‎     29‎א‎  30‎א‎  31‎א‎

September 2027                        October 2027
Sun  Mon  Tue  Wed  Thu  Fri  Sat     Sun  Mon  Tue  Wed  Thu  Fri  Sat
                1‎א‎   2‎א‎   3‎ב‎   4‎ב‎                               1‎ב‎   2‎ב‎
 5‎א‎   6‎א‎   7‎א‎   8‎א‎   9‎א‎  10‎א‎  11‎א‎      3‎א‎   4‎א‎   5‎א‎   6‎א‎   7‎א‎   8‎א‎   9‎א‎
12‎א‎  13‎א‎  14‎א‎  15‎א‎  16‎א‎  17‎ב‎  18‎ב‎     10‎א‎  11‎א‎  12‎א‎  13‎א‎  14‎א‎  15‎ב‎  16‎ב‎
19‎א‎  20‎א‎  21‎א‎  22‎א‎  23‎א‎  24‎א‎  25‎א‎     17‎א‎  18‎א‎  19‎א‎  20‎א‎  21‎א‎  22‎א‎  23‎א‎
26‎א‎  27‎א‎  28‎א‎  29‎א‎  30‎א‎               24‎א‎  25‎א‎  26‎א‎  27‎א‎  28‎א‎  29‎א‎  30‎א‎
                                      31‎א‎

November 2027                         December 2027
Sun  Mon  Tue  Wed  Thu  Fri  Sat     Sun  Mon  Tue  Wed  Thu  Fri  Sat
      1‎א‎   2‎א‎   3‎א‎   4‎א‎   5‎ב‎   6‎ב‎                     1‎א‎   2‎א‎   3‎ב‎   4‎ב‎
 7‎א‎   8‎א‎   9‎א‎  10‎א‎  11‎א‎  12‎א‎  13‎א‎      5‎א‎   6‎א‎   7‎א‎   8‎א‎   9‎א‎  10‎א‎  11‎א‎
14‎א‎  15‎א‎  16‎א‎  17‎א‎  18‎א‎  19‎ב‎  20‎ב‎     12‎א‎  13‎א‎  14‎א‎  15‎א‎  16‎א‎  17‎ב‎  18‎ב‎
21‎א‎  22‎א‎  23‎א‎  24‎א‎  25‎א‎  26‎א‎  27‎א‎     19‎א‎  20‎א‎  21‎א‎  22‎א‎  23‎א‎  24‎א‎  25‎א‎
28‎א‎  29‎א‎  30‎א‎                         26‎א‎  27‎א‎  28‎א‎  29‎א‎  30‎א‎  31‎א‎

Overnights    ‎שרה‎    ‎דוד‎  Unresolved  Nights
January        27      4           0      31
February       24      4           0      28
March          27      4           0      31
April          27      3           0      30
May            27      4           0      31
June           26      4           0      30
July           27      4           0      31
August         27      4           0      31
September      26      4           0      30
October        27      4           0      31
November       26      4           0      30
December       27      4           0      31
Total         318     47           0     365
Share       87.1%  12.9%        0.0%

Unresolved nights: 0

Handovers: 48
Fri 2027-01-01  ‎שרה‎ to ‎דוד‎  Weekends
Sun 2027-01-03  ‎דוד‎ to ‎שרה‎  At all other times
Fri 2027-01-15  ‎שרה‎ to ‎דוד‎  Weekends
Sun 2027-01-17  ‎דוד‎ to ‎שרה‎  At all other times
Fri 2027-02-05  ‎שרה‎ to ‎דוד‎  Weekends
Sun 2027-02-07  ‎דוד‎ to ‎שרה‎  At all other times
Fri 2027-02-19  ‎שרה‎ to ‎דוד‎  Weekends
Sun 2027-02-21  ‎דוד‎ to ‎שרה‎  At all other times
Fri 2027-03-05  ‎שרה‎ to ‎דוד‎  Weekends
Sun 2027-03-07  ‎דוד‎ to ‎שרה‎  At all other times
Fri 2027-03-19  ‎שרה‎ to ‎דוד‎  Weekends
Sun 2027-03-21  ‎דוד‎ to ‎שרה‎  At all other times
Fri 2027-04-02  ‎שרה‎ to ‎דוד‎  Weekends
Sun 2027-04-04  ‎דוד‎ to ‎שרה‎  At all other times
Sat 2027-04-17  ‎שרה‎ to ‎דוד‎  Weekends
Sun 2027-04-18  ‎דוד‎ to ‎שרה‎  At all other times
Fri 2027-05-07  ‎שרה‎ to ‎דוד‎  Weekends
Sun 2027-05-09  ‎דוד‎ to ‎שרה‎  At all other times
Fri 2027-05-21  ‎שרה‎ to ‎דוד‎  Weekends
Sun 2027-05-23  ‎דוד‎ to ‎שרה‎  At all other times
Fri 2027-06-04  ‎שרה‎ to ‎דוד‎  Weekends
Sun 2027-06-06  ‎דוד‎ to ‎שרה‎  At all other times
Fri 2027-06-18  ‎שרה‎ to ‎דוד‎  Weekends
Sun 2027-06-20  ‎דוד‎ to ‎שרה‎  At all other times
Fri 2027-07-02  ‎שרה‎ to ‎דוד‎  Weekends
Sun 2027-07-04  ‎דוד‎ to ‎שרה‎  At all other times
Fri 2027-07-16  ‎שרה‎ to ‎דוד‎  Weekends
Sun 2027-07-18  ‎דוד‎ to ‎שרה‎  At all other times
Fri 2027-08-06  ‎שרה‎ to ‎דוד‎  Weekends
Sun 2027-08-08  ‎דוד‎ to ‎שרה‎  At all other times
Fri 2027-08-20  ‎שרה‎ to ‎דוד‎  Weekends
Sun 2027-08-22  ‎דוד‎ to ‎שרה‎  At all other times
Fri 2027-09-03  ‎שרה‎ to ‎דוד‎  Weekends
Sun 2027-09-05  ‎דוד‎ to ‎שרה‎  At all other times
Fri 2027-09-17  ‎שרה‎ to ‎דוד‎  Weekends
Sun 2027-09-19  ‎דוד‎ to ‎שרה‎  At all other times
Fri 2027-10-01  ‎שרה‎ to ‎דוד‎  Weekends
Sun 2027-10-03  ‎דוד‎ to ‎שרה‎  At all other times
Fri 2027-10-15  ‎שרה‎ to ‎דוד‎  Weekends
Sun 2027-10-17  ‎דוד‎ to ‎שרה‎  At all other times
Fri 2027-11-05  ‎שרה‎ to ‎דוד‎  Weekends
Sun 2027-11-07  ‎דוד‎ to ‎שרה‎  At all other times
Fri 2027-11-19  ‎שרה‎ to ‎דוד‎  Weekends
Sun 2027-11-21  ‎דוד‎ to ‎שרה‎  At all other times
Fri 2027-12-03  ‎שרה‎ to ‎דוד‎  Weekends
Sun 2027-12-05  ‎דוד‎ to ‎שרה‎  At all other times
Fri 2027-12-17  ‎שרה‎ to ‎דוד‎  Weekends
Sun 2027-12-19  ‎דוד‎ to ‎שרה‎  At all other times

Grids by priority   Line  Marked  Overridden
[‎חג‎] ‎פסח‎              12       1           0
[weekend] Weekends     8      48           1
At all other times     5     317           0
