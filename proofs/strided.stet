// Why the runs and cycles of two lanes are the ranks that they share.

part of overlap
