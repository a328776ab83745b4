A001C002.mov
A001C003.mov
A001C004.mov
