year 2027
parent M Maria
parent D David
priority holiday > regular

[regular] Alternating weekends
repeat 2 weeks starting 2026-12-28
Mon Tue Wed Thu Fri Sat Sun
M   M   M   M   D   D   M
M   M   M   M   M   M   M

[holiday] Christmas
every December 24
odd  D M
even M D
