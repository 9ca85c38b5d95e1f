// Why the passes over one list do what a copy between two would.

part of route
