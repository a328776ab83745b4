./card1/A007_S12T03_CU.mov
./card1/A007_S15T01_W.mov
./card2/A008_S15T01_W.mov
/Volumes/Day 3/B002_S12T03.mov
./card3/
