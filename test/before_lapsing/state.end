
1910676245 7451 14 2 5144
