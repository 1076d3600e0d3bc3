
2864552374 9624 7 6 8140
