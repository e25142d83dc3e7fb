stripboard 1
total eighths	37

[strips]
# Move these lines into shooting order.
# scene	color	setting	time	eighths
# Harbor
3	green	EXT	NIGHT	18
2	yellow	EXT	DAY	3
End of day
2A	blue	INT	NIGHT	5
1	white	INT	DAY	11

[elements]
# id	category	name	scenes
1	cast	Mara	1, 2, 3
2	cast	Old Tom	1, 2A
P1	prop	Brass key	1, 3
V1	vehicle	Red van	2, 3
