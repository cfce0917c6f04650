year 2027
parent M Maria
parent D David
priority holiday > break > weekend
otherwise M

[weekend] First, third and fifth weekends
every 1st, 3rd, 5th Friday of each month
all D D

[holiday] Thanksgiving
every Wednesday before 4th Thursday of November
odd  M M M M
even D D D D

[holiday] Easter
every Friday before Easter
odd  D D D
even M M M

[holiday] Memorial Day
every Fri before last Mon of May
even D D D

[holiday] Christmas
every December 24
odd  D M
even M D

[break] Winter break
every December 26 through Sunday after January 1
odd  D
even M

[break] Summer
every 2nd Friday of June through August 15
all D D D D D D D M M M M M M M
