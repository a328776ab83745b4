A007_S12T03_CU.mov
B002_S12T03.mov
A007_S14.mov
A007_S15T01_W.mov
A008_S15T01_W.mov
Thumbs.db
