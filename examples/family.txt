# A sample schedule. Each initial says where the children sleep that night.
year 2027
parent M Maria
parent D David
priority holiday > break > regular

[regular] Two-two-five-five
repeat 2 weeks starting 2026-12-28
Mon Tue Wed Thu Fri Sat Sun
M   M   D   D   M   M   M
M   M   D   D   D   D   D

[break] Spring break
month March 2027
Sun Mon Tue Wed Thu Fri Sat
     1   2   3   4   5   6
 7   8   9  10  11  12  13
14  15  16  17  18  19D 20D
21D 22D 23D 24D 25D 26D 27D
28D 29  30  31

[break] Summer
repeat 2 weeks starting 2027-06-11 from 2027-06-14 through 2027-08-19
Fri Sat Sun Mon Tue Wed Thu
M   M   M   M   M   M   M
D   D   D   D   D   D   D

[holiday] Easter
month March 2027
Sun Mon Tue Wed Thu Fri Sat
     .
.
.
                        27M
28M

[holiday] Thanksgiving
month November 2027
| Sun | Mon | Tue | Wed  | Thu  | Fri  | Sat |
|     |  1  |  2  |  3   |  4   |  5   |  6  |
|  7  |  8  |  9  | 10   | 11   | 12   | 13  |
| 14  | 15  | 16  | 17   | 18   | 19   | 20  |
| 21  | 22  | 23  | 24 M | 25 M | 26 M | 27  |
| 28  | 29  | 30  |      |      |      |     |
