Camera,Reel,Clip,Scene,Take,Shot,Notes
A,001,002,12,3,close up,"good, print"
A,001,003,12,4,,
B,001,001,12,3,wide,
