
954776024 9010 18 2 4746
