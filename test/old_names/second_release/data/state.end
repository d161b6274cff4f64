
1345898678 10684 25 2 4746
